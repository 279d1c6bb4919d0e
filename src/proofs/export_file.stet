// Lemmas for the claims in export_file.stet.
part of export_file

proof fn sheet_is_found(bytes: [u8], sheet: Sheet, rows: [Row], source: Source) {
  require sheet.is_written_in(bytes), sheet.has_just(rows, source)
  claim any found: Sheet { found.is_written_in(bytes) and found.has_just(rows, source) }
}
