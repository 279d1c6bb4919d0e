// The merged file for the district's report.
part proofs/report

import csv
import error
import time
import server/http { Request, Response, SignedIn }
import server/sheets
import server/verbs { Verbs }
import ./clock
import ./date_range { DateRange }
import ./entry { Entry }
import ./keys
import ./mark { Mark }
import ./state { database, Slot, State, walks_compare_dates }
import ./strict

// The file is built in memory. A year of 2,000 students with eight periods a day is about 85 MB.
const max_file_bytes = 128 << 20
const download_limits = http.Options { memory: 768 << 20, time_limit: 120s }

pub fn add_routes(edit router: http.Router<Text>) {
  router.with(keys.open_to_scripts, scripts => {
    scripts.with(download_limits, group => group.read("GET /register.csv", download))
  })
}

const header: [Text] = ["student", "date", "period", "status", "arrival", "late_minutes"]

// Whether a line of the file says just what the register does.
spec fn shows(cells: [Text], slot: Slot, entry: Entry) -> Bool {
  opaque

  (date, student, period) = slot
  Mark { status, arrival } = entry.reported()
  cells.size == 6
    and cells[0] == student
    and time.parsed_date(cells[1]) == date
    and cells[2] == period
    and cells[3] == status.name
    and (if arrival is some(minute) { clock.spells(cells[4], minute) } else { cells[4] == "" })
    and if status is :late and arrival is some(minute) {
      cells[5] == signed_decimal(minute - entry.start)
    } else {
      cells[5] == ""
    }
}

fn cells_of(slot: Slot, entry: Entry) -> List<Text> {
  claim shows(result, slot, entry)
  claim result.size == 6

  (date, student, period) = slot
  reported = entry.reported()
  arrival = reported.arrival.map(minute => clock.format(minute)) else ""
  late_minutes = entry.late_minutes().map(minutes => "{minutes}") else ""
  [student, "{date}", period, reported.status.name, arrival, late_minutes]
}

// The file's lines, and the student-period on each line after the header.
spec data FileLines { lines: List<List<Text>>, slots: List<Slot> }

// Whether the text is CSV that reads back as the header and a line for each of the listed records.
spec fn FileLines.is_written_in(self, text: [u8], state: State) -> Bool {
  csv.is_written_table(text, @lines, ',', true)
    and @lines.size == @slots.size + 1
    and @lines[0] == header
    and every at, slot in @slots {
      state.register.row(slot) is some(entry) and shows(@lines[at + 1], slot, entry)
    }
}

spec fn is_asked_for(slot: Slot, state: State, days: DateRange) -> Bool {
  days.from <= slot.0 <= days.to and state.register.row(slot) is not none
}

// Each record of those days is in the file exactly once, and nothing else is.
spec fn is_merged_file(text: [u8], file: FileLines, state: State, days: DateRange) -> Bool {
  file.is_written_in(text, state) and every slot: Slot {
    file.slots.count_of(slot) == if is_asked_for(slot, state, days) { 1 } else { 0 }
  }
}

// People open this in a spreadsheet, which mustn't run an uploaded cell as a formula.
fn sheet_of(state: State, days: DateRange, max_bytes: Int) -> csv.Writer {
  claim if succeeds {
    any file: FileLines { is_merged_file(result.pending_text(), file, state, days) }
  }

  var sheet = csv.Writer.for_people(',')
  sheet.write_row(header)
  spec var file = FileLines { lines: [header], slots: [] }
  proof csv.written_table_grows(sheet.pending_text(), "", file.lines, 0, sheet)
  proof walks_compare_dates(days.from)
  proof walks_compare_dates(days.to)
  for row in state.register.all().from(days.from).through(days.to) {
    invariant file.is_written_in(sheet.pending_text(), state)
    invariant every slot: Slot {
      is_done = is_asked_for(slot, state, days) and not _rest.rows_left().has(slot)
      file.slots.count_of(slot) == if is_done { 1 } else { 0 }
    }

    slot = row.key()
    cells = cells_of(slot, row.value())
    spec before = sheet.pending_text()
    sheet.write_row(cells)
    spec lines = file.lines + [cells]
    proof csv.written_table_grows(sheet.pending_text(), before, lines, lines.size - 1, sheet)
    spec file = FileLines { lines, slots: file.slots + [slot] }
    if sheet.pending_bytes() > max_bytes {
      fail error.new(
        422,
        "the file would be too large, so ask for fewer days",
        code: "too_many_days",
      )
    }
  }

  proof file_is_found(sheet.pending_text(), file, state, days)
  sheet
}

fn download(_: SignedIn<Text>, request: Request, days: DateRange) -> Response {
  strict.check_query(request, ["from", "to"])
  days.check()
  database.read(request, state => {
    sheets.download("attendance.csv", sheet_of(state, days, max_file_bytes))
  })
}
