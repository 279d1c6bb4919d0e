// Reads one system's CSV export.
import csv
import json { Json }
import time { Date }
import ./clock
import ./entry { Source }
import ./mark { Mark, Status }
import ./state { PeriodName, Slot, StudentId }

// An upload is saved in one change, which other writers wait for.
pub const max_rows = 50_000
pub const max_problems = 100
const max_columns = 200
const columns: [Str] = ["student", "date", "period", "status", "arrival"]

pub data Row { source: Source, line: Int, slot: Slot, mark: Mark }
pub data Problem is Json { file: Source, line: Int, message: Text }

// `rows` is the whole file only if there are no problems.
pub data Contents { rows: List<Row> = [], problems: List<Problem> = [] }

data BadRow { message: Text }

pub fn read(source: Source, bytes: [u8]) -> Contents {
  var contents = Contents {}
  text = bytes.utf8() else return unreadable(source, 1, "the file isn't UTF-8 text")
  {
    var reader = csv.named_reader(text, ',', max_cells: max_columns)
    reader.rename_columns(column_name)
    if columns.first_where(name => not reader.names.has(name)) is some(missing) {
      return unreadable(source, 1, "there is no {missing} column")
    }

    while contents.problems.size < max_problems and reader.next() {
      // A spreadsheet can leave rows of nothing but commas.
      if reader.row.all(cell => cell.is_blank()) { continue }
      if contents.rows.size == max_rows {
        return unreadable(source, reader.line, "a file can have at most {max_rows} rows")
      }

      row = read_row(source, reader) catch bad {
        contents.problems.push(Problem { file: source, line: reader.line, message: bad.message })
        continue
      }

      contents.rows.push(row)
    }
  } catch e {
    contents.problems.push(Problem { file: source, line: e.line, message: "{e.kind.message()}" })
  }

  contents
}

fn unreadable(source: Source, line: Int, message: Str) -> Contents {
  Contents { problems: [Problem { file: source, line, message }] }
}

fn column_name(heading: Str) -> Text {
  name = heading.trim().lower_ascii()
  if name == "arrival time" or name == "arrival_time" { "arrival" } else { name }
}

fn cell(reader: csv.Reader, column: Str) -> Str {
  (reader.get(column) else panic("the header was checked for every column")).trim()
}

fn read_row(source: Source, reader: csv.Reader) -> Row {
  student = StudentId.of(cell(reader, "student"))
    else fail BadRow { message: "the student has to be 1 to 100 bytes long" }
  date = Date.parse(cell(reader, "date"))
    else fail BadRow { message: "the date has to be written like 2027-01-31" }
  period = PeriodName.of(cell(reader, "period"))
    else fail BadRow { message: "the period has to be 1 to 32 bytes long" }
  mark = read_mark(cell(reader, "status"), cell(reader, "arrival"))
  Row { source, line: reader.line, slot: (date, student, period), mark }
}

fn read_mark(status_cell: Str, arrival_cell: Str) -> Mark {
  status = Status.from_name(status_cell.lower_ascii())
    else fail BadRow { message: "the status has to be present, late, absent or excused" }

  // An absent student never arrived, so a time there can only be a placeholder, such as 00:00.
  if status is :absent or arrival_cell.is_empty() { return Mark { status } }
  arrival = clock.parse(arrival_cell)
    else fail BadRow { message: "the arrival has to be a 24-hour time, such as 08:05" }
  Mark { status, arrival }
}
