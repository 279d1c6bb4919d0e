// The merged file for the district's report.
import csv
import error
import server/http { Request, Response, SignedIn }
import server/sheets
import server/verbs { Verbs }
import ./attendance { Days }
import ./clock
import ./entry { Entry }
import ./keys
import ./state { database, Slot, State }

// The file is built in memory. A year of 2,000 students with eight periods a day is about 85 MB.
const max_file_bytes = 128 << 20
const download_limits = http.Options { memory: 768 << 20, time_limit: 120s }

pub fn add_routes(edit router: http.Router<Text>) {
  router.with(keys.open_to_scripts, scripts => {
    scripts.with(download_limits, group => group.read("GET /register.csv", download))
  })
}

const header: [Text] = ["student", "date", "period", "status", "arrival", "late_minutes"]

fn cells_of(slot: Slot, entry: Entry) -> List<Text> {
  (date, student, period) = slot
  arrival = entry.merged.arrival.map(minute => clock.format(minute)) else ""
  late_minutes = entry.late_minutes().map(minutes => "{minutes}") else ""
  [student, "{date}", period, entry.merged.status.name, arrival, late_minutes]
}

// People open this in a spreadsheet, which mustn't run an uploaded cell as a formula.
fn sheet_of(state: State, days: Days, max_bytes: Int) -> csv.Writer {
  var sheet = csv.Writer.for_people(',')
  sheet.write_row(header)
  for row in state.register.all().from(days.from).through(days.to) {
    sheet.write_row(cells_of(row.key(), row.value()))
    if sheet.pending_bytes() > max_bytes {
      fail error.new(
        422,
        "the file would be too large, so ask for fewer days",
        code: "too_many_days",
      )
    }
  }

  sheet
}

fn download(_: SignedIn<Text>, request: Request, days: Days) -> Response {
  days.check()
  database.read(request, state => {
    sheets.download("attendance.csv", sheet_of(state, days, max_file_bytes))
  })
}
