// Lemmas for the claims in report.stet.
part of report

proof fn file_is_found(text: [u8], file: FileLines, state: State, days: DateRange) {
  require is_merged_file(text, file, state, days)
  claim any found: FileLines { is_merged_file(text, found, state, days) }
}
