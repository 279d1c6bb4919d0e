// Merges the rows of an upload into the stored register. The terms that its claims use are in
// specs/upload.stet.
part upload_rules, specs/upload, proofs/upload

import time { Date }
import ./clock { Minute }
import ./entry { Entry, Source }
import ./export_file { max_problems, Problem, Row }
import ./mark { arrival_in, has_status, is_merge_of, Mark }
import ./ruling { Ruling }
import ./state { Schedule, Slot, State }

pub data RowsRefused { problems: List<Problem> }

// How many student-periods an upload had, how many of those are now in conflict, and those whose
// rulings it made lapse, in the register's order.
pub data Summary { records: Int, conflicts: Int, lapsed: List<Slot> }

// The schedule of each day in an upload that has one.
type SchedulesByDay = Map<Date, Schedule>

// Saves the rows' merge for each student-period that they name, or fails and saves nothing.
pub fn apply(edit state: State, rows: [Row]) -> Summary {
  // An upload is refused just when a row has no period, or is late before its period starts.
  claim succeeds == every row in rows { fits_schedule(row, old state) }

  // Late minutes are counted from the start in the schedule that's in force on the row's day.
  claim identical(state.schedules, (old state).schedules)
  claim if succeeds {
    every row in rows {
      state.register.row(row.slot)?.start == state.start_in_force(row.slot)
    }
  }

  // Every row is in the register afterward. A slot is the table's key, so it's there only once.
  claim if succeeds {
    every row in rows {
      is_recorded(state.register.row(row.slot), (old state).register.row(row.slot), rows, row.slot)
    }
  }

  // An excuse counts until its system uploads the student-period without one.
  claim if succeeds {
    every row in rows {
      before = (old state).register.row(row.slot)
      knows_excuses(state.register.row(row.slot), before, rows, row.slot)
    }
  }

  // The merge is never an absence that a row denies, or a later arrival than a row gives.
  claim if succeeds {
    every row in rows {
      state.register.row(row.slot) is some(entry) and honors(entry.merged, row.mark, entry.start)
    }
  }

  // A row's excuse keeps the student from being reported or ruled absent.
  claim if succeeds {
    every row in rows {
      if row.mark.status is :excused { cannot_be_absent(state.register.row(row.slot)) }
    }
  }

  // The merge never has a status that nobody gave.
  claim if succeeds {
    every row in rows {
      before = (old state).register.row(row.slot)
      has_a_given_status(state.register.row(row.slot), before, rows, row.slot)
    }
  }

  // No ruling is made, changed or lost. One lapses just when there's news that the merge doesn't
  // agree with, or when it says absent and there's an excuse.
  claim if succeeds {
    every row in rows {
      keeps_ruling(state.register.row(row.slot), (old state).register.row(row.slot))
    }
  }

  // The summary has just the records whose rulings this upload made lapse.
  claim if succeeds { lists_lapses(result.lapsed, state, old state) }

  // Nothing else is added, changed or removed.
  claim every slot: Slot {
    if fails or not rows.any(row => row.slot == slot) {
      identical(state.register.row(slot), (old state).register.row(slot))
    }
  }

  schedules = schedules_for(state, rows)
  problems = problems_with(rows, schedules)
  if not problems.is_empty() { fail RowsRefused { problems } }
  entries = entries_of(rows, schedules)
  summary = save(edit state, entries)
  prove every slot, uploaded in entries {
    is_recorded(state.register.row(slot), (old state).register.row(slot), rows, slot)
      and has_a_given_status(state.register.row(slot), (old state).register.row(slot), rows, slot)
      and knows_excuses(state.register.row(slot), (old state).register.row(slot), rows, slot)
  } by {
    upload_is_recorded(
      state.register.row(slot),
      (old state).register.row(slot),
      uploaded,
      rows,
      slot,
    )
  }

  prove every row in rows {
    state.register.row(row.slot) is some(entry)
      and honors(entry.merged, row.mark, entry.start)
      and (if row.mark.status is :excused { cannot_be_absent(entry) })
  } by {
    row_is_honored(state.register.row(row.slot), (old state).register.row(row.slot), rows, row)
  }

  summary
}

fn schedules_for(state: State, rows: [Row]) -> SchedulesByDay {
  claim every row in rows {
    identical(result.get(row.slot.0), state.in_force_on(row.slot.0))
  }

  var schedules = SchedulesByDay()
  for date in Set.of(rows.map(row => row.slot.0)) {
    if state.schedule_on(date) is some(schedule) { schedules[date] = schedule }
  }

  schedules
}

fn start_of(slot: Slot, schedules: SchedulesByDay) -> Minute? {
  (date, _, period) = slot
  (try schedules.get(date)).starts.get(period)
}

fn problems_with(rows: [Row], schedules: SchedulesByDay) -> List<Problem> {
  claim result.is_empty() == every row in rows {
    start_of(row.slot, schedules) is some(start) and row.mark.fits(start)
  }

  var problems = List<Problem>()
  for row in rows {
    if problems.size == max_problems { break }
    message = problem_with(row, schedules) else continue
    problems.push(Problem { file: row.source, line: row.line, message })
  }

  problems
}

fn problem_with(row: Row, schedules: SchedulesByDay) -> Text? {
  (date, _, period) = row.slot
  if not schedules.has(date) { return "no schedule is in force on {date}" }
  start = start_of(row.slot, schedules) else return "the schedule for {date} has no period {period}"
  if row.mark.fits(start) { return none }
  "the student is late, but arrived before the period's start at {clock.format(start)}"
}

fn entries_of(rows: [Row], schedules: SchedulesByDay) -> Map<Slot, Entry> {
  claim every row in rows { result.has(row.slot) }
  claim every slot, _ in result { rows.any(row => row.slot == slot) }
  claim every slot, entry in result { start_of(slot, schedules) == entry.start }
  claim every _, entry in result { entry.ruling is none }
  claim every slot, entry in result { holds_rows(entry, rows, slot) }

  var entries = Map<Slot, Entry>()
  for done, row in rows {
    invariant every earlier in rows[..done] { entries.has(earlier.slot) }
    invariant every slot, entry in entries { holds_rows(entry, rows[..done], slot) }

    start = start_of(row.slot, schedules) else panic("a row without a start was refused")
    single = Entry.of(row.source, row.mark, start)
    spec added = single
    combined = entries.get(row.slot)?.combined_with(single) else single
    proof row_is_added(entries.get(row.slot), added, combined, rows[..done], row)
    prove rows[..done + 1] == rows[..done] + [row]
    prove every slot, entry in entries {
      if slot != row.slot { holds_rows(entry, rows[..done + 1], slot) }
    } by {
      other_row_is_ignored(entry, rows[..done], row, slot)
    }

    entries[row.slot] = combined
  }

  entries
}

fn save(edit state: State, entries: Map<Slot, Entry>) -> Summary {
  claim identical(state.schedules, (old state).schedules)
  claim every slot, uploaded in entries {
    is_update_of(state.register.row(slot), (old state).register.row(slot), uploaded)
  }

  claim every slot: Slot {
    entries.has(slot) or identical(state.register.row(slot), (old state).register.row(slot))
  }

  claim lists_lapses(result.lapsed, state, old state)

  var conflicts = 0, lapsed = List<Slot>()
  for slot, uploaded in entries {
    invariant every done, given in entries {
      _rest.has(done)
        or is_update_of(state.register.row(done), (old state).register.row(done), given)
    }

    invariant every other: Slot {
      if _rest.has(other) or not entries.has(other) {
        identical(state.register.row(other), (old state).register.row(other))
      }
    }

    invariant every other: Slot {
      is_new = has_just_lapsed(state.register.row(other), (old state).register.row(other))
      lapsed.count_of(other) == if is_new { 1 } else { 0 }
    }

    (before, after) = save_entry(edit state, slot, uploaded)
    if after.is_conflict() { conflicts += 1 }
    if before?.has_standing_ruling() == true and not after.has_standing_ruling() {
      lapsed.push(slot)
    }
  }

  lapsed.sort()
  Summary { records: entries.size, conflicts, lapsed }
}

// Returns the entry as it was, and as it now stands.
fn save_entry(edit state: State, slot: Slot, uploaded: Entry) -> (Entry?, Entry) {
  claim result.0 == (old state).register.row(slot) and result.1 == state.register.row(slot)
  claim identical(state.schedules, (old state).schedules)
  claim is_update_of(state.register.row(slot), (old state).register.row(slot), uploaded)
  claim every other: Slot {
    other == slot or identical(state.register.row(other), (old state).register.row(other))
  }

  stored = state.register.get(slot)
  entry = stored?.updated_by(uploaded) else uploaded
  if stored != entry { state.register.put(slot, entry) }
  (stored, entry)
}
