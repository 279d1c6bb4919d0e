// Reads one system's CSV export.
part proofs/export_file

import csv
import json { Json }
import time { Date }
import ./clock { Minute }
import ./entry { Source }
import ./mark { Mark, Status }
import ./spaces { trimmed }
import ./state { PeriodName, Slot, StudentId }

// An upload is saved in one change, which other writers wait for.
pub const max_rows = 50_000
pub const max_problems = 100
const max_columns = 200

pub data Row { source: Source, line: Int, slot: Slot, mark: Mark }
pub data Problem is Json { file: Source, line: Int, message: Text }

// `rows` is the whole file only if there are no problems.
pub data Contents { rows: List<Row> = [], problems: List<Problem> = [] }

data BadRow { message: Text }

// Where the header puts each column, and how many cells it has.
data Layout { student: Size, date: Size, period: Size, status: Size, arrival: Size, width: Size }

// The cells of a CSV file.
spec data Sheet { lines: List<List<Text>> }

spec fn Sheet.is_written_in(self, bytes: [u8]) -> Bool {
  csv.has_same_cells(@lines, csv.table_of(csv.without_bom(bytes, true), ','))
}

// The lines that aren't blank, of which the first is the header.
spec fn Sheet.filled(self) -> List<List<Text>> { @lines.filter(cells => not is_blank_line(cells)) }

// Whether there's one row for each filled line below the header, which says what that line does.
spec fn Sheet.has_just(self, rows: [Row], source: Source) -> Bool {
  filled = @filled()
  filled.size == rows.size + 1 and every at, row in rows {
    row.source == source and says(filled[0], filled[at + 1], row)
  }
}

spec fn is_blank_line(cells: [Text]) -> Bool {
  every cell in cells {
    every char in utf8_chars(cell) { is_blank_char(char) }
  }
}

spec fn says(header: [Text], cells: [Text], row: Row) -> Bool {
  opaque

  (date, student, period) = row.slot
  cells.size == header.size and every at, heading in header {
    cell = trimmed(cells[at])
    (if is_named(heading, "student") { cell == student })
      and (if is_named(heading, "date") { time.parsed_date(cell) == date })
      and (if is_named(heading, "period") { cell == period })
      and (if is_named(heading, "status") { cell.lower_ascii() == row.mark.status.name })
      and (if is_named(heading, "arrival") { has_arrival(row.mark, cell) })
  }
}

spec fn is_named(heading: Str, name: [u8]) -> Bool {
  opaque

  match trimmed(heading).lower_ascii() {
    "arrival time" | "arrival_time" => name == "arrival"
    else => name == trimmed(heading).lower_ascii()
  }
}

spec fn has_arrival(mark: Mark, cell: [u8]) -> Bool {
  (mark.arrival is none) == (mark.status is :absent or cell.is_empty())
    and if mark.arrival is some(arrival) {
      every minute: Minute {
        if clock.spells(cell, minute) { arrival == minute }
      }
    }
}

pub fn read(source: Source, bytes: [u8]) -> Contents {
  // Unless a problem is reported, no line is dropped, added or mixed up.
  claim if result.problems.is_empty() {
    any sheet: Sheet {
      sheet.is_written_in(bytes) and sheet.has_just(result.rows, source)
    }
  }

  var contents = Contents {}
  text = bytes.utf8()
    else return unreadable(source, line_of_first_bad_byte(bytes), "the file isn't UTF-8 text")
  {
    // A named reader would refuse a short blank row, and extra columns that share a name.
    var reader = csv.reader(text, ',')
    reader.max_cells = max_columns
    var header: Layout? = none
    spec var sheet = Sheet { lines: [] }
    spec table = csv.table_of(csv.without_bom(bytes, true), ',')
    while contents.problems.size < max_problems {
      invariant reader.separator_byte() == ',' and not reader.is_exact()
      invariant sheet.lines.size <= table.size
      invariant table[sheet.lines.size..] == csv.table_of(reader.remaining(), ',')
      invariant csv.has_same_cells(sheet.lines, table[..sheet.lines.size])
      invariant if header is none { sheet.filled().is_empty() and contents.rows.is_empty() }
      invariant if header is some(layout) and contents.problems.is_empty() {
        sheet.has_just(contents.rows, source) and layout.describes(sheet.filled()[0])
      }

      if not reader.next() {
        if header is none { return unreadable(source, 1, "there is no student column") }
        proof if contents.problems.is_empty() {
          sheet_is_found(bytes, sheet, contents.rows, source)
        }

        break
      }

      spec sheet = Sheet { lines: sheet.lines + [reader.row] }

      // A spreadsheet can leave rows of nothing but commas.
      if reader.row.all(cell => cell.is_blank()) { continue }
      layout = header else {
        header = layout_of(reader.row) catch bad {
          return unreadable(source, reader.line, bad.message)
        }

        continue
      }

      if contents.rows.size == max_rows {
        return unreadable(source, reader.line, "a file can have at most {max_rows} rows")
      }

      row = read_row(source, reader.line, reader.row, layout) catch bad {
        contents.problems.push(Problem { file: source, line: reader.line, message: bad.message })
        continue
      }

      contents.rows.push(row)
    }
  } catch e {
    contents.problems.push(Problem { file: source, line: e.line, message: "{e.kind.message()}" })
  }

  contents
}

fn unreadable(source: Source, line: Int, message: Str) -> Contents {
  Contents { problems: [Problem { file: source, line, message }] }
}

fn line_of_first_bad_byte(bytes: [u8]) -> Int {
  at = bytes.find_invalid_utf8() else panic("the file isn't UTF-8")
  1 + bytes[..at].count(byte => byte == '\n')
}

fn column_name(heading: Str) -> Text {
  name = spaces.trim(heading).lower_ascii()
  if name == "arrival time" or name == "arrival_time" { "arrival" } else { name }
}

spec fn is_only_column(header: [Text], name: Str, found: Int) -> Bool {
  0 <= found < header.size
    and every at, heading in header { is_named(heading, name) == (at == found) }
}

spec fn Layout.describes(self, header: [Text]) -> Bool {
  @width == header.size
    and is_only_column(header, "student", @student)
    and is_only_column(header, "date", @date)
    and is_only_column(header, "period", @period)
    and is_only_column(header, "status", @status)
    and is_only_column(header, "arrival", @arrival)
}

fn layout_of(header: [Text]) -> Layout {
  claim if succeeds { result.describes(header) }

  check_quotes(header)
  Layout {
    student: find_column(header, "student"),
    date: find_column(header, "date"),
    period: find_column(header, "period"),
    status: find_column(header, "status"),
    arrival: find_column(header, "arrival"),
    width: header.size,
  }
}

fn find_column(header: [Text], name: Str) -> Size {
  claim if succeeds { is_only_column(header, name, result) }

  names = header.map(heading => column_name(heading))
  at = names.find_where(it => it == name) else fail BadRow { message: "there is no {name} column" }
  if names[at + 1..].any(it => it == name) {
    fail BadRow { message: "two columns have the same name" }
  }

  at
}

fn read_row(source: Source, line: Int, cells: [Text], layout: Layout) -> Row {
  claim every header: List<Text> {
    if succeeds and layout.describes(header) {
      says(header, cells, result) and result.source == source
    }
  }

  check_quotes(cells)
  if cells.size != layout.width {
    fail BadRow { message: "a row has a different number of cells than the header" }
  }

  student = StudentId.of(spaces.trim(cells[layout.student]))
    else fail BadRow { message: "the student has to be 1 to 100 bytes long" }
  date = Date.parse(spaces.trim(cells[layout.date]))
    else fail BadRow { message: "the date has to be written like 2027-01-31" }
  period = PeriodName.of(spaces.trim(cells[layout.period]))
    else fail BadRow { message: "the period has to be 1 to 32 bytes long" }
  mark = read_mark(spaces.trim(cells[layout.status]), spaces.trim(cells[layout.arrival]))
  Row { source, line, slot: (date, student, period), mark }
}

fn check_quotes(cells: [Text]) {
  if cells.any(cell => seems_to_hold_a_row(cell)) {
    fail BadRow {
      message: "a cell runs over several lines and seems to hold a row, so look for a stray quote",
    }
  }
}

// Two ditto marks (") make one cell of all that lies between them. A real note can have several
// lines too, but seldom a date and a status that each stand alone.
fn seems_to_hold_a_row(cell: Str) -> Bool {
  cell.has('\n')
    and has_piece(cell, piece => Date.parse(piece) is not none)
    and has_piece(cell, piece => status_named(piece) is not none)
}

// A cell can have millions of pieces, so this makes no list of them.
fn has_piece(cell: Str, is_wanted: fn(Str) -> Bool) -> Bool {
  cell.split('\n').any(line => line.split(',').any(piece => is_wanted(spaces.trim(piece))))
}

fn status_named(cell: Str) -> Status? { Status.from_name(cell.lower_ascii()) }

fn read_mark(status_cell: Str, arrival_cell: Str) -> Mark {
  claim if succeeds {
    status_cell.lower_ascii() == result.status.name and has_arrival(result, arrival_cell)
  }

  status = status_named(status_cell)
    else fail BadRow { message: "the status has to be present, late, absent or excused" }

  // An absent student never arrived, so a time there can only be a placeholder, such as 00:00.
  if status is :absent or arrival_cell.is_empty() { return Mark { status } }
  arrival = clock.parse(arrival_cell)
    else fail BadRow { message: "the arrival has to be a 24-hour time, such as 08:05" }
  Mark { status, arrival }
}
