// The stored data, and the rules that every change to it has to follow.
part bells, proofs/bells

import error
import time { Date }
import server/saved_state
import server/store
import ./clock { Minute }
import ./entry { Entry }
import ./spaces { trimmed }

// The first admin's role. Each later admin has a higher one.
pub const admin_role = 1

// A day is deleted in one change, which has to fit in a request's memory.
const max_records_in_a_day = 100_000

pub type PeriodName = Text where 1 <= it.size <= 32
pub type StudentId = Text where 1 <= it.size <= 100

// One student in one period of one day. It's a tuple so that the register can be walked by date.
pub type Slot = (Date, StudentId, PeriodName)

// Where a record belongs, if an earlier release saved it under an id with spaces at its ends. An id
// of nothing but spaces has nowhere else to go.
pub fn trimmed_slot(slot: Slot) -> Slot? {
  claim match result {
    some(home) =>
      home.0 == slot.0 and home.1 == trimmed(slot.1) and home.2 == slot.2 and home != slot
    none => trimmed(slot.1) == slot.1 or not (1 <= trimmed(slot.1).size <= 100)
  }

  (date, student, period) = slot
  id = spaces.trim(student)
  if id == student { none } else { (date, try StudentId.of(id), period) }
}

// A day's bells: when each period starts.
pub data Schedule { starts: Map<PeriodName, Minute> }

pub data RegisterIndexes {
  conflicts: store.Index<Date>,
  unsettled: store.Index<Date>,
  untrimmed: store.Index<Slot>,  // by where they belong, so that a start needn't read every record
}

pub RegisterIndexes is store.Indexes<Slot, Entry> {
  fn add_keys(edit self, slot: Slot, entry: Entry) {
    if entry.is_conflict() { @conflicts.add(slot.0) }
    if entry.is_unsettled() { @unsettled.add(slot.0) }
    if trimmed_slot(slot) is some(home) { @untrimmed.add(home) }
  }
}

pub type State {
  // Each schedule is in force from its date until the next one's.
  pub schedules: store.Table<Date, Schedule> = store.Table(),

  // The merged register. It grows every school day, so it's kept on disk.
  pub register: store.Table<Slot, Entry, store.OnDisk, RegisterIndexes> = store.Table(),
}

pub State is store.Tables

pub const database = saved_state.Database<State>.new()

pub State is saved_state.Stored {
  keeps_members = true

  fn rules(before: State, after: State, edit tx: saved_state.Tx) {
    // A new table won't compile until it's listed here.
    State { schedules: _, register: _ } = after

    none_lost = tx.role >= admin_role or loses_no_record(before, after)
    kept_none_lost = tx.keeps_rule("only the admin can remove a record", none_lost)
    proved require kept_none_lost

    bells_stay = keeps_recorded_bells(before, after)
    kept_bells_stay =
      tx.keeps_rule("a period's start can't change on a day that has records", bells_stay)
    proved require kept_bells_stay

    tx.guard_rule(
      "there are at most 5,000 schedules",
      has_room_for_schedules(before, after),
      message: "There are too many schedules.",
    )

    tx.guard_rule(
      "a day has at most 100,000 records",
      has_room_for_records(before, after),
      message: "A day can have at most 100,000 records. Nothing was saved.",
    )

    // Every record keeps the start that its day's schedule gives. This is proved, and never runs.
    if not tx.skips_proof {
      proved require if before.is_valid() { after.is_valid() }
    }
  }
}

fn loses_no_record(before: State, after: State) -> Bool {
  after.register.all_changes(before.register, (slot, _, entry) => {
    entry is not none or after.has_record_moved_from(slot)
  })
}

// old_ids.stet takes records away from untrimmed ids. One isn't lost if its trimmed id has a
// record.
fn State.has_record_moved_from(self, slot: Slot) -> Bool {
  trimmed_slot(slot) is some(home) and @register.has(home)
}

fn keeps_recorded_bells(before: State, after: State) -> Bool {
  after.schedules.all_changes(before.schedules, (from, _, _) => {
    after.day_in_the_way(from, before.schedule_on(from)) is none
  })
}

fn has_room_for_schedules(before: State, after: State) -> Bool {
  after.schedules.size() <= max(5_000, before.schedules.size())
}

// Whether each day that gains a record is within its limit. An upload can add 100,000 to one day,
// so a day that fits isn't counted again.
fn has_room_for_records(before: State, after: State) -> Bool {
  var days_that_fit = Set<Date>()
  after.register.all_changes(before.register, ((day, _, _), was, _) => {
    if was is not none or days_that_fit.has(day) { return true }
    fits = after.register.count_under(day) <= before.most_records_on(day)
    if fits { days_that_fit.add(day) }
    fits
  })
}

// An earlier release let a day grow past the limit. Such a day can't grow further, but it may stay
// as large as it is, or old_ids.stet couldn't move its records and the server wouldn't start.
fn State.most_records_on(self, day: Date) -> Int {
  max(max_records_in_a_day, @register.count_under(day))
}
