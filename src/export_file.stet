// Reads one system's CSV export.
import csv
import json { Json }
import time { Date }
import ./clock
import ./entry { Source }
import ./mark { Mark, Status }
import ./state { PeriodName, Slot, StudentId }

// An upload is saved in one change, which other writers wait for.
pub const max_rows = 50_000
pub const max_problems = 100
const max_columns = 200

pub data Row { source: Source, line: Int, slot: Slot, mark: Mark }
pub data Problem is Json { file: Source, line: Int, message: Text }

// `rows` is the whole file only if there are no problems.
pub data Contents { rows: List<Row> = [], problems: List<Problem> = [] }

data BadRow { message: Text }

// Where the header puts each column, and how many cells it has.
data Layout { student: Size, date: Size, period: Size, status: Size, arrival: Size, width: Size }

pub fn read(source: Source, bytes: [u8]) -> Contents {
  var contents = Contents {}
  text = bytes.utf8() else return unreadable(source, 1, "the file isn't UTF-8 text")
  {
    // A named reader would refuse a short blank row, and extra columns that share a name.
    var reader = csv.reader(text, ',')
    reader.max_cells = max_columns
    _ = reader.next()  // An empty file leaves the row empty, and so lacks every column.
    layout = layout_of(reader.row) catch bad { return unreadable(source, 1, bad.message) }
    while contents.problems.size < max_problems and reader.next() {
      // A spreadsheet can leave rows of nothing but commas.
      if reader.row.all(cell => cell.is_blank()) { continue }
      if contents.rows.size == max_rows {
        return unreadable(source, reader.line, "a file can have at most {max_rows} rows")
      }

      row = read_row(source, reader.line, reader.row, layout) catch bad {
        contents.problems.push(Problem { file: source, line: reader.line, message: bad.message })
        continue
      }

      contents.rows.push(row)
    }
  } catch e {
    contents.problems.push(Problem { file: source, line: e.line, message: "{e.kind.message()}" })
  }

  contents
}

fn unreadable(source: Source, line: Int, message: Str) -> Contents {
  Contents { problems: [Problem { file: source, line, message }] }
}

fn column_name(heading: Str) -> Text {
  name = heading.trim().lower_ascii()
  if name == "arrival time" or name == "arrival_time" { "arrival" } else { name }
}

fn layout_of(header: [Text]) -> Layout {
  Layout {
    student: find_column(header, "student"),
    date: find_column(header, "date"),
    period: find_column(header, "period"),
    status: find_column(header, "status"),
    arrival: find_column(header, "arrival"),
    width: header.size,
  }
}

fn find_column(header: [Text], name: Str) -> Size {
  names = header.map(heading => column_name(heading))
  at = names.find_where(it => it == name) else fail BadRow { message: "there is no {name} column" }
  if names[at + 1..].any(it => it == name) {
    fail BadRow { message: "two columns have the same name" }
  }

  at
}

fn read_row(source: Source, line: Int, cells: [Text], layout: Layout) -> Row {
  if cells.size != layout.width {
    fail BadRow { message: "a row has a different number of cells than the header" }
  }

  student = StudentId.of(cells[layout.student].trim())
    else fail BadRow { message: "the student has to be 1 to 100 bytes long" }
  date = Date.parse(cells[layout.date].trim())
    else fail BadRow { message: "the date has to be written like 2027-01-31" }
  period = PeriodName.of(cells[layout.period].trim())
    else fail BadRow { message: "the period has to be 1 to 32 bytes long" }
  mark = read_mark(cells[layout.status].trim(), cells[layout.arrival].trim())
  Row { source, line, slot: (date, student, period), mark }
}

fn read_mark(status_cell: Str, arrival_cell: Str) -> Mark {
  status = Status.from_name(status_cell.lower_ascii())
    else fail BadRow { message: "the status has to be present, late, absent or excused" }

  // An absent student never arrived, so a time there can only be a placeholder, such as 00:00.
  if status is :absent or arrival_cell.is_empty() { return Mark { status } }
  arrival = clock.parse(arrival_cell)
    else fail BadRow { message: "the arrival has to be a 24-hour time, such as 08:05" }
  Mark { status, arrival }
}
