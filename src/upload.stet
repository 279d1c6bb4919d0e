// Merges the rows of an upload into the stored register.
import json { Json }
import time { Date }
import ./clock { Minute }
import ./entry { Entry }
import ./export_file { max_problems, Problem, Row }
import ./state { Schedule, Slot, State }

pub data Refused { problems: List<Problem> }

// How many student-periods an upload had, and how many of those are now in conflict.
pub data Summary is Json { records: Int, conflicts: Int }

// The schedule of each day in an upload that has one.
type Days = Map<Date, Schedule>

pub fn apply(edit state: State, rows: [Row]) -> Summary {
  days = days_of(state, rows)
  problems = problems_with(rows, days)
  if not problems.is_empty() { fail Refused { problems } }
  save(edit state, entries_of(rows, days))
}

fn days_of(state: State, rows: [Row]) -> Days {
  var days = Days()
  for date in Set.of(rows.map(row => row.slot.0)) {
    if state.schedule_on(date) is some(schedule) { days[date] = schedule }
  }

  days
}

fn start_of(slot: Slot, days: Days) -> Minute? {
  (date, _, period) = slot
  (try days.get(date)).starts.get(period)
}

fn problems_with(rows: [Row], days: Days) -> List<Problem> {
  var problems = List<Problem>()
  for row in rows {
    if problems.size == max_problems { break }
    message = problem_with(row, days) else continue
    problems.push(Problem { file: row.source, line: row.line, message })
  }

  problems
}

fn problem_with(row: Row, days: Days) -> Text? {
  (date, _, period) = row.slot
  if not days.has(date) { return "no schedule is in force on {date}" }
  start = start_of(row.slot, days) else return "the schedule for {date} has no period {period}"
  if row.mark.fits(start) { return none }
  "the student is late, but arrived before the period's start at {clock.format(start)}"
}

fn entries_of(rows: [Row], days: Days) -> Map<Slot, Entry> {
  var entries = Map<Slot, Entry>()
  for row in rows {
    start = start_of(row.slot, days) else panic("a row without a start was refused")
    entry = Entry.of(row.source, row.mark, start)
    entries[row.slot] = entries.get(row.slot)?.combined_with(entry) else entry
  }

  entries
}

fn save(edit state: State, entries: Map<Slot, Entry>) -> Summary {
  var conflicts = 0
  for slot, uploaded in entries {
    stored = state.register.get(slot)
    entry = stored?.updated_by(uploaded) else uploaded
    if stored != entry { state.register.put(slot, entry) }
    if entry.is_conflict() { conflicts += 1 }
  }

  Summary { records: entries.size, conflicts }
}
