// The merged file for the district's report.
import csv
import server/exports
import server/http { SignedIn }
import server/sheets
import server/verbs { Verbs }
import ./attendance { Days }
import ./clock
import ./entry { Entry }
import ./keys
import ./state { database, Slot }

pub fn add_routes(edit router: http.Router<Text>) {
  router.with(keys.open_to_scripts, scripts => {
    scripts.with(exports.long, group => group.stream("GET /register.csv", download))
  })
}

const header: [Text] = ["student", "date", "period", "status", "arrival", "late_minutes"]

fn cells_of(slot: Slot, entry: Entry) -> List<Text> {
  (date, student, period) = slot
  arrival = entry.merged.arrival.map(minute => clock.format(minute)) else ""
  late_minutes = entry.late_minutes().map(minutes => "{minutes}") else ""
  [student, "{date}", period, entry.merged.status.name, arrival, late_minutes]
}

fn download(caller: SignedIn<Text>, edit out: http.Stream, days: Days) {
  days.check()

  // People open this in a spreadsheet, which mustn't run an uploaded cell as a formula.
  var sheet = csv.Writer.for_people(',')
  sheet.write_row(header)
  sheets.send(
    database.upload_folder().path,
    caller.id,
    exports.File { name: "attendance.csv" },
    take sheet,
    database.state(),
    (state, rows) => {
      rows.of(state.register.all().from(days.from).through(days.to), (slot, entry, cells) => {
        for cell in cells_of(slot, entry) { cells.write_cell(cell) }
      })
    },
    () => keys.has_access(caller),
    edit out,
  )
}
