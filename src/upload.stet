// Merges the rows of an upload into the stored register.
import json { Json }
import time { Date }
import ./clock { Minute }
import ./entry { Entry, Source }
import ./export_file { max_problems, Problem, Row }
import ./mark { Mark }
import ./state { Schedule, Slot, State }

pub data Refused { problems: List<Problem> }

// How many student-periods an upload had, and how many of those are now in conflict.
pub data Summary is Json { records: Int, conflicts: Int }

// The schedule of each day in an upload that has one.
type Days = Map<Date, Schedule>

// Whether a merged or a system's mark takes a row into account: the student isn't absent if the row
// says otherwise, and hasn't arrived later than the row says.
spec fn honors(kept: Mark?, given: Mark) -> Bool {
  kept is some(mark)
    and (given.status is :absent or mark.status is not :absent)
    and (if given.arrival is some(time) { mark.arrival is some(earliest) and earliest <= time })
}

spec fn mark_from(entry: Entry?, source: Source) -> Mark? {
  match source {
    :class_register => (try entry).class_register
    :front_desk => (try entry).front_desk
  }
}

spec fn fits_schedule(row: Row, state: State) -> Bool {
  state.start_in_force(row.slot) is some(start)
    and (if row.mark is Mark { status: :late, arrival: some(time) } { start <= time })
}

pub fn apply(edit state: State, rows: [Row]) -> Summary {
  // An upload is refused just when a row has no period, or is late before its period starts.
  claim succeeds == every row in rows { fits_schedule(row, old state) }

  // Late minutes are counted from the start in the schedule that's in force on the row's day.
  claim identical(state.schedules, (old state).schedules)
  claim if succeeds {
    every row in rows {
      state.register.row(row.slot)?.start == state.start_in_force(row.slot)
    }
  }

  // Every row is in the register afterward. A slot is the table's key, so it's there only once.
  claim if succeeds {
    every row in rows { honors(state.register.row(row.slot)?.merged, row.mark) }
  }

  // Nothing else is added, changed or removed.
  claim every slot: Slot {
    if fails or not rows.any(row => row.slot == slot) {
      identical(state.register.row(slot), (old state).register.row(slot))
    }
  }

  days = days_of(state, rows)
  problems = problems_with(rows, days)
  if not problems.is_empty() { fail Refused { problems } }
  save(edit state, entries_of(rows, days))
}

fn days_of(state: State, rows: [Row]) -> Days {
  claim every row in rows {
    identical(result.get(row.slot.0), state.in_force_on(row.slot.0))
  }

  var days = Days()
  for date in Set.of(rows.map(row => row.slot.0)) {
    if state.schedule_on(date) is some(schedule) { days[date] = schedule }
  }

  days
}

fn start_of(slot: Slot, days: Days) -> Minute? {
  (date, _, period) = slot
  (try days.get(date)).starts.get(period)
}

fn problems_with(rows: [Row], days: Days) -> List<Problem> {
  claim result.is_empty() == every row in rows {
    start_of(row.slot, days) is some(start) and row.mark.fits(start)
  }

  var problems = List<Problem>()
  for row in rows {
    if problems.size == max_problems { break }
    message = problem_with(row, days) else continue
    problems.push(Problem { file: row.source, line: row.line, message })
  }

  problems
}

fn problem_with(row: Row, days: Days) -> Text? {
  (date, _, period) = row.slot
  if not days.has(date) { return "no schedule is in force on {date}" }
  start = start_of(row.slot, days) else return "the schedule for {date} has no period {period}"
  if row.mark.fits(start) { return none }
  "the student is late, but arrived before the period's start at {clock.format(start)}"
}

fn entries_of(rows: [Row], days: Days) -> Map<Slot, Entry> {
  claim every row in rows {
    honors(mark_from(result.get(row.slot), row.source), row.mark)
  }

  claim every slot, _ in result { rows.any(row => row.slot == slot) }
  claim every slot, entry in result { start_of(slot, days) == entry.start }

  var entries = Map<Slot, Entry>()
  for done, row in rows {
    invariant every earlier in rows[..done] {
      honors(mark_from(entries.get(earlier.slot), earlier.source), earlier.mark)
    }

    start = start_of(row.slot, days) else panic("a row without a start was refused")
    entry = Entry.of(row.source, row.mark, start)
    entries[row.slot] = entries.get(row.slot)?.combined_with(entry) else entry
  }

  entries
}

spec fn has_marks_of(stored: Entry?, uploaded: Entry) -> Bool {
  stored is some(entry)
    and entry.start == uploaded.start
    and (uploaded.class_register is none or entry.class_register == uploaded.class_register)
    and (uploaded.front_desk is none or entry.front_desk == uploaded.front_desk)
}

fn save(edit state: State, entries: Map<Slot, Entry>) -> Summary {
  claim identical(state.schedules, (old state).schedules)
  claim every slot, uploaded in entries { has_marks_of(state.register.row(slot), uploaded) }
  claim every slot: Slot {
    entries.has(slot) or identical(state.register.row(slot), (old state).register.row(slot))
  }

  var conflicts = 0
  for slot, uploaded in entries {
    invariant every done, given in entries {
      _rest.has(done) or has_marks_of(state.register.row(done), given)
    }

    if save_entry(edit state, slot, uploaded).is_conflict() { conflicts += 1 }
  }

  Summary { records: entries.size, conflicts }
}

// Returns the entry as it now stands.
fn save_entry(edit state: State, slot: Slot, uploaded: Entry) -> Entry {
  claim identical(state.schedules, (old state).schedules)
  claim has_marks_of(state.register.row(slot), uploaded)
  claim every other: Slot {
    other == slot or identical(state.register.row(other), (old state).register.row(other))
  }

  stored = state.register.get(slot)
  entry = stored?.updated_by(uploaded) else uploaded
  if stored != entry { state.register.put(slot, entry) }
  entry
}
