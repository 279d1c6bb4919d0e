// The stored data, and the rules that every change to it has to follow.
part bells, proofs/bells

import error
import time { Date }
import server/saved_state
import server/store
import ./clock { Minute }
import ./entry { Entry }
import ./spaces { trimmed }

// The first admin's role. Each later admin has a higher one.
pub const admin_role = 1

// A day is deleted in one change, which has to fit in a request's memory.
const max_records_in_a_day = 100_000

pub type PeriodName = Text where 1 <= it.size <= 32
pub type StudentId = Text where 1 <= it.size <= 100

// One student in one period of one day. It's a tuple so that the register can be walked by date.
pub type Slot = (Date, StudentId, PeriodName)

// Where a record belongs, if an earlier release saved it under an id with spaces at its ends. An id
// of nothing but spaces has nowhere else to go.
pub fn trimmed_slot(slot: Slot) -> Slot? {
  claim match result {
    some(home) =>
      home.0 == slot.0 and home.1 == trimmed(slot.1) and home.2 == slot.2 and home != slot
    none => trimmed(slot.1) == slot.1 or not (1 <= trimmed(slot.1).size <= 100)
  }

  (date, student, period) = slot
  id = spaces.trim(student)
  if id == student { none } else { (date, try StudentId.of(id), period) }
}

// A day's bells: when each period starts.
pub data Schedule { starts: Map<PeriodName, Minute> }

pub data RegisterIndexes {
  conflicts: store.Index<Date>,
  unsettled: store.Index<Date>,
  untrimmed: store.Index<Slot>,  // by where they belong, so that a start needn't read every record
}

pub RegisterIndexes is store.Indexes<Slot, Entry> {
  fn add_keys(edit self, slot: Slot, entry: Entry) {
    if entry.is_conflict() { @conflicts.add(slot.0) }
    if entry.is_unsettled() { @unsettled.add(slot.0) }
    if trimmed_slot(slot) is some(home) { @untrimmed.add(home) }
  }
}

pub type State {
  // Each schedule is in force from its date until the next one's.
  pub schedules: store.Table<Date, Schedule> = store.Table(),

  // The merged register. It grows every school day, so it's kept on disk.
  pub register: store.Table<Slot, Entry, store.OnDisk, RegisterIndexes> = store.Table(),
}

pub State is store.Tables

pub const database = saved_state.Database<State>.new()

pub State is saved_state.Stored {
  keeps_members = true

  fn rules(before: State, after: State, edit tx: saved_state.Tx) {
    State { schedules, register } = after  // A new table won't compile until it's listed here.

    // A record that has moved to its trimmed id isn't lost.
    none_lost = tx.role >= admin_role or register.all_changes(before.register, (slot, _, entry) => {
      entry is not none or (trimmed_slot(slot) is some(home) and register.has(home))
    })

    kept_none_lost = tx.keeps_rule("only the admin can remove a record", none_lost)
    proved require kept_none_lost

    bells_stay = schedules.all_changes(before.schedules, (from, _, _) => {
      after.day_in_the_way(from, before.schedule_on(from)) is none
    })

    kept_bells_stay =
      tx.keeps_rule("a period's start can't change on a day that has records", bells_stay)
    proved require kept_bells_stay

    tx.guard_rule(
      "there are at most 5,000 schedules",
      schedules.size() <= max(5_000, before.schedules.size()),
      message: "There are too many schedules.",
    )

    var grown_days = Set<Date>()
    _ = register.all_changes(before.register, (slot, was, _) => {
      if was is none { grown_days.add(slot.0) }
      true
    })

    tx.guard_rule(
      "a day has at most 100,000 records",
      grown_days.all(day => {
        register.count_under(day) <= max(max_records_in_a_day, before.register.count_under(day))
      }),
      message: "A day can have at most 100,000 records. Nothing was saved.",
    )

    if not tx.skips_proof {
      proved require if before.is_valid() { after.is_valid() }
    }
  }
}
