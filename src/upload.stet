// Merges the rows of an upload into the stored register.
part upload_rules, proofs/upload

import time { Date }
import ./clock { Minute }
import ./entry { Entry, Source }
import ./export_file { max_problems, Problem, Row }
import ./mark { arrival_in, has_status, is_merge_of, Mark }
import ./ruling { Ruling }
import ./state { Schedule, Slot, State }

pub data RowsRefused { problems: List<Problem> }

// How many student-periods an upload had, how many of those are now in conflict, and those whose
// rulings it made lapse, in the register's order.
pub data Summary { records: Int, conflicts: Int, lapsed: List<Slot> }

// The schedule of each day in an upload that has one.
type SchedulesByDay = Map<Date, Schedule>

// Whether a merged or a system's mark takes a row into account: the student isn't absent if the row
// says otherwise, and hasn't arrived later than the row says.
spec fn honors(kept: Mark?, given: Mark, start: Minute) -> Bool {
  kept is some(mark)
    and (given.status is :absent or mark.status is not :absent)
    and (if arrival_in(given, start) is some(time) {
      mark.arrival is some(earliest) and earliest <= time
    })
}

spec fn cannot_be_absent(stored: Entry?) -> Bool {
  stored is some(entry)
    and entry.reported().status is not :absent
    and entry.objection_to(Mark { status: :absent }) is not none
}

spec fn mark_from(entry: Entry?, source: Source) -> Mark? {
  match source {
    :class_register => (try entry).class_register
    :front_desk => (try entry).front_desk
  }
}

// What one system's file says about a student-period.
spec fn marks_in(rows: [Row], slot: Slot, source: Source) -> [Mark] {
  rows.filter(row => row.slot == slot and row.source == source).map(row => row.mark)
}

// A system's rows in this upload, or if it has none, what it had said before.
spec fn marks_that_count(before: Entry?, rows: [Row], slot: Slot, source: Source) -> [Mark] {
  sent = marks_in(rows, slot, source)
  if sent.is_empty() and mark_from(before, source) is some(kept) { [kept] } else { sent }
}

// Whether a student-period's entry is just what the precedence makes of the marks that count.
spec fn is_recorded(stored: Entry?, before: Entry?, rows: [Row], slot: Slot) -> Bool {
  opaque

  register_marks = marks_that_count(before, rows, slot, :class_register)
  desk_marks = marks_that_count(before, rows, slot, :front_desk)
  stored is some(entry)
    and entry.is_made_from(register_marks, desk_marks)
    and is_merge_of(entry.merged, register_marks + desk_marks, entry.start)
}

// Whether the merged status is one that a row gives, or that a system without one had given before.
spec fn has_a_given_status(stored: Entry?, before: Entry?, rows: [Row], slot: Slot) -> Bool {
  opaque

  status = stored?.merged.status else return false
  (any row in rows { row.slot == slot and row.mark.status == status }) or any source: Source {
    marks_in(rows, slot, source).is_empty() and mark_from(before, source)?.status == status
  }
}

spec fn has_excuse_from(stored: Entry?, source: Source) -> Bool {
  entry = stored else return false
  match source {
    :class_register => entry.excuses().class_register
    :front_desk => entry.excuses().front_desk
  }
}

// Whether the record knows of an excuse from each system just if that system's rows have one. If it
// sent none, what was known before stays.
spec fn knows_excuses(stored: Entry?, before: Entry?, rows: [Row], slot: Slot) -> Bool {
  opaque

  every source: Source {
    sent = marks_in(rows, slot, source)
    has_excuse_from(stored, source)
      == if sent.is_empty() { has_excuse_from(before, source) } else { has_status(sent, :excused) }
  }
}

// Whether a system's status or arrival has changed, or it has its first. A placeholder isn't an
// arrival.
spec fn has_news(entry: Entry, before: Entry, source: Source) -> Bool {
  now = mark_from(entry, source) else return false
  was = mark_from(before, source) else return true
  now.status != was.status or now.arrival != arrival_in(was, before.start)
}

// Whether a record has the ruling that it had before, if any, and that has lapsed just if it
// should.
spec fn keeps_ruling(stored: Entry?, before: Entry?) -> Bool {
  opaque

  entry = stored else return false
  was = before else return entry.ruling is none
  ruling = was.ruling else return entry.ruling is none
  is_overtaken = (has_news(entry, was, :class_register) or has_news(entry, was, :front_desk))
    and entry.merged != ruling.mark
  is_excused = ruling.mark.status is :absent and entry.has_excuse()
  entry.ruling == Ruling { ..ruling, is_lapsed: ruling.is_lapsed or is_overtaken or is_excused }
}

spec fn has_just_lapsed(stored: Entry?, before: Entry?) -> Bool {
  before?.ruling?.is_lapsed == false and stored?.ruling?.is_lapsed == true
}

// Whether these are just the records whose rulings stood before and have now lapsed, once each and
// in order.
spec fn lists_lapses(slots: [Slot], state: State, before: State) -> Bool {
  slots.is_sorted() and every slot: Slot {
    is_new = has_just_lapsed(state.register.row(slot), before.register.row(slot))
    slots.count_of(slot) == if is_new { 1 } else { 0 }
  }
}

spec fn fits_schedule(row: Row, state: State) -> Bool {
  state.start_in_force(row.slot) is some(start)
    and (if row.mark is Mark { status: :late, arrival: some(time) } { start <= time })
}

pub fn apply(edit state: State, rows: [Row]) -> Summary {
  // An upload is refused just when a row has no period, or is late before its period starts.
  claim succeeds == every row in rows { fits_schedule(row, old state) }

  // Late minutes are counted from the start in the schedule that's in force on the row's day.
  claim identical(state.schedules, (old state).schedules)
  claim if succeeds {
    every row in rows {
      state.register.row(row.slot)?.start == state.start_in_force(row.slot)
    }
  }

  // Every row is in the register afterward. A slot is the table's key, so it's there only once.
  claim if succeeds {
    every row in rows {
      is_recorded(state.register.row(row.slot), (old state).register.row(row.slot), rows, row.slot)
    }
  }

  // An excuse counts until its system uploads the student-period without one.
  claim if succeeds {
    every row in rows {
      before = (old state).register.row(row.slot)
      knows_excuses(state.register.row(row.slot), before, rows, row.slot)
    }
  }

  // The harms: an absence that a row denies, and a later arrival than a row gives.
  claim if succeeds {
    every row in rows {
      state.register.row(row.slot) is some(entry) and honors(entry.merged, row.mark, entry.start)
    }
  }

  // Another harm: a row's excuse that doesn't keep the student from being reported or ruled absent.
  claim if succeeds {
    every row in rows {
      if row.mark.status is :excused { cannot_be_absent(state.register.row(row.slot)) }
    }
  }

  // Another harm: a status that nobody gave.
  claim if succeeds {
    every row in rows {
      before = (old state).register.row(row.slot)
      has_a_given_status(state.register.row(row.slot), before, rows, row.slot)
    }
  }

  // No ruling is made, changed or lost. One lapses just when there's news that the merge doesn't
  // agree with, or when it says absent and there's an excuse.
  claim if succeeds {
    every row in rows {
      keeps_ruling(state.register.row(row.slot), (old state).register.row(row.slot))
    }
  }

  claim if succeeds { lists_lapses(result.lapsed, state, old state) }

  // Nothing else is added, changed or removed.
  claim every slot: Slot {
    if fails or not rows.any(row => row.slot == slot) {
      identical(state.register.row(slot), (old state).register.row(slot))
    }
  }

  schedules = schedules_for(state, rows)
  problems = problems_with(rows, schedules)
  if not problems.is_empty() { fail RowsRefused { problems } }
  entries = entries_of(rows, schedules)
  summary = save(edit state, entries)
  prove every slot, uploaded in entries {
    is_recorded(state.register.row(slot), (old state).register.row(slot), rows, slot)
      and has_a_given_status(state.register.row(slot), (old state).register.row(slot), rows, slot)
      and knows_excuses(state.register.row(slot), (old state).register.row(slot), rows, slot)
  } by {
    upload_is_recorded(
      state.register.row(slot),
      (old state).register.row(slot),
      uploaded,
      rows,
      slot,
    )
  }

  prove every row in rows {
    state.register.row(row.slot) is some(entry)
      and honors(entry.merged, row.mark, entry.start)
      and (if row.mark.status is :excused { cannot_be_absent(entry) })
  } by {
    row_is_honored(state.register.row(row.slot), (old state).register.row(row.slot), rows, row)
  }

  summary
}

fn schedules_for(state: State, rows: [Row]) -> SchedulesByDay {
  claim every row in rows {
    identical(result.get(row.slot.0), state.in_force_on(row.slot.0))
  }

  var schedules = SchedulesByDay()
  for date in Set.of(rows.map(row => row.slot.0)) {
    if state.schedule_on(date) is some(schedule) { schedules[date] = schedule }
  }

  schedules
}

fn start_of(slot: Slot, schedules: SchedulesByDay) -> Minute? {
  (date, _, period) = slot
  (try schedules.get(date)).starts.get(period)
}

fn problems_with(rows: [Row], schedules: SchedulesByDay) -> List<Problem> {
  claim result.is_empty() == every row in rows {
    start_of(row.slot, schedules) is some(start) and row.mark.fits(start)
  }

  var problems = List<Problem>()
  for row in rows {
    if problems.size == max_problems { break }
    message = problem_with(row, schedules) else continue
    problems.push(Problem { file: row.source, line: row.line, message })
  }

  problems
}

fn problem_with(row: Row, schedules: SchedulesByDay) -> Text? {
  (date, _, period) = row.slot
  if not schedules.has(date) { return "no schedule is in force on {date}" }
  start = start_of(row.slot, schedules) else return "the schedule for {date} has no period {period}"
  if row.mark.fits(start) { return none }
  "the student is late, but arrived before the period's start at {clock.format(start)}"
}

fn entries_of(rows: [Row], schedules: SchedulesByDay) -> Map<Slot, Entry> {
  claim every row in rows {
    result.get(row.slot) is some(entry)
      and honors(mark_from(entry, row.source), row.mark, entry.start)
  }

  claim every slot, _ in result { rows.any(row => row.slot == slot) }
  claim every slot, entry in result { start_of(slot, schedules) == entry.start }
  claim every _, entry in result { entry.ruling is none }
  claim every slot, entry in result { holds_rows(entry, rows, slot) }

  var entries = Map<Slot, Entry>()
  for done, row in rows {
    invariant every earlier in rows[..done] {
      entries.get(earlier.slot) is some(entry)
        and honors(mark_from(entry, earlier.source), earlier.mark, entry.start)
    }

    invariant every slot, entry in entries { holds_rows(entry, rows[..done], slot) }

    start = start_of(row.slot, schedules) else panic("a row without a start was refused")
    single = Entry.of(row.source, row.mark, start)
    spec added = single
    combined = entries.get(row.slot)?.combined_with(single) else single
    proof row_is_added(entries.get(row.slot), added, combined, rows[..done], row)
    prove rows[..done + 1] == rows[..done] + [row]
    prove every slot, entry in entries {
      if slot != row.slot { holds_rows(entry, rows[..done + 1], slot) }
    } by {
      other_row_is_ignored(entry, rows[..done], row, slot)
    }

    entries[row.slot] = combined
  }

  entries
}

spec fn newest_mark(before: Entry?, uploaded: Entry, source: Source) -> Mark? {
  if before is none { return mark_from(uploaded, source) }
  (mark_from(uploaded, source) else mark_from(before, source))?.without_placeholder(uploaded.start)
}

spec fn is_update_of(stored: Entry?, before: Entry?, uploaded: Entry) -> Bool {
  stored is some(entry)
    and entry.start == uploaded.start
    and (before is none or before?.start == entry.start)
    and entry.class_register == newest_mark(before, uploaded, :class_register)
    and entry.front_desk == newest_mark(before, uploaded, :front_desk)
    and (every source: Source {
      newest = if mark_from(uploaded, source) is none { before } else { uploaded }
      has_excuse_from(entry, source) == has_excuse_from(newest, source)
    })
    and (if uploaded.ruling is none { keeps_ruling(stored, before) })
}

fn save(edit state: State, entries: Map<Slot, Entry>) -> Summary {
  claim identical(state.schedules, (old state).schedules)
  claim every slot, uploaded in entries {
    is_update_of(state.register.row(slot), (old state).register.row(slot), uploaded)
  }

  claim every slot: Slot {
    entries.has(slot) or identical(state.register.row(slot), (old state).register.row(slot))
  }

  claim lists_lapses(result.lapsed, state, old state)

  var conflicts = 0, lapsed = List<Slot>()
  for slot, uploaded in entries {
    invariant every done, given in entries {
      _rest.has(done)
        or is_update_of(state.register.row(done), (old state).register.row(done), given)
    }

    invariant every other: Slot {
      if _rest.has(other) or not entries.has(other) {
        identical(state.register.row(other), (old state).register.row(other))
      }
    }

    invariant every other: Slot {
      is_new = has_just_lapsed(state.register.row(other), (old state).register.row(other))
      lapsed.count_of(other) == if is_new { 1 } else { 0 }
    }

    (before, after) = save_entry(edit state, slot, uploaded)
    if after.is_conflict() { conflicts += 1 }
    if before?.has_standing_ruling() == true and not after.has_standing_ruling() {
      lapsed.push(slot)
    }
  }

  lapsed.sort()
  Summary { records: entries.size, conflicts, lapsed }
}

// Returns the entry as it was, and as it now stands.
fn save_entry(edit state: State, slot: Slot, uploaded: Entry) -> (Entry?, Entry) {
  claim result.0 == (old state).register.row(slot) and result.1 == state.register.row(slot)
  claim identical(state.schedules, (old state).schedules)
  claim is_update_of(state.register.row(slot), (old state).register.row(slot), uploaded)
  claim every other: Slot {
    other == slot or identical(state.register.row(other), (old state).register.row(other))
  }

  stored = state.register.get(slot)
  entry = stored?.updated_by(uploaded) else uploaded
  if stored != entry { state.register.put(slot, entry) }
  (stored, entry)
}
