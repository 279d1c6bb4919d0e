// The stored data, and the rules that every change to it has to follow.
part proofs/state

import time { Date }
import server/saved_state
import server/store
import ./clock { Minute }
import ./entry { Entry }

pub const admin_role = 1

pub type PeriodName = Text where 1 <= it.size <= 32
pub type StudentId = Text where 1 <= it.size <= 100

// One student in one period of one day. It's a tuple so that the register can be walked by date.
pub type Slot = (Date, StudentId, PeriodName)

// A day's bells: when each period starts.
pub data Schedule { starts: Map<PeriodName, Minute> }

pub data RegisterIndexes { conflicts: store.Index<Date> }

pub RegisterIndexes is store.Indexes<Slot, Entry> {
  fn add_keys(edit self, slot: Slot, entry: Entry) {
    if entry.is_conflict() { @conflicts.add(slot.0) }
  }
}

pub type State {
  // Each schedule is in force from its date until the next one's.
  pub schedules: store.Table<Date, Schedule> = store.Table(),

  // The merged register. It grows every school day, so it's kept on disk.
  pub register: store.Table<Slot, Entry, store.OnDisk, RegisterIndexes> = store.Table(),
}

pub State is store.Tables

pub const database = saved_state.Database<State>.new()

// The date of the schedule that's in force on a day, which is the latest that isn't after it.
spec fn in_force_since(schedules: store.Table<Date, Schedule>, date: Date) -> Date? {
  opaque

  claim if result is some(from) { from <= date and schedules.row(from) is not none }
  claim every other: Date {
    if other <= date and schedules.row(other) is not none { result is some(from) and other <= from }
  }

  latest_of(schedules.contents().keys().filter(from => from <= date))
}

spec fn latest_of(dates: [Date]) -> Date? {
  claim if result is some(latest) { dates.has(latest) }
  claim every date in dates { result is some(latest) and date <= latest }

  last = try dates.last()
  if latest_of(dates[..dates.size - 1]) is some(other) and last < other { other } else { last }
}

pub spec fn State.in_force_on(self, date: Date) -> Schedule? {
  @schedules.row(try in_force_since(@schedules, date))
}

// When this period starts on this day, if the day's schedule has it.
pub spec fn State.start_in_force(self, slot: Slot) -> Minute? {
  (date, _, period) = slot
  (try @in_force_on(date)).starts.get(period)
}

pub fn State.schedule_on(self, date: Date) -> Schedule? {
  claim identical(result, @in_force_on(date))

  proof walks_compare_dates(date)
  from = @schedules.all().through(date).reversed().limit(1).keys().first()
  prove from == in_force_since(@schedules, date)
  @schedules.get(try from)
}

// Whether any day has records, from this date until the next schedule takes over.
fn State.has_records_under(self, from: Date) -> Bool {
  (first_day, _, _) = @register.all().from(from).limit(1).keys().first() else return false
  @schedules.all().after(from).through(first_day).count() == 0
}

// Whether every period that `before` had on this date still starts at the same time.
fn State.keeps_bells_of(self, before: State, date: Date) -> Bool {
  was = before.schedule_on(date) else return true
  now = @schedule_on(date) else return false
  was.starts.all((period, start) => now.starts.get(period) == start)
}

pub State is saved_state.Stored {
  keeps_members = true

  fn rules(before: State, after: State, edit tx: saved_state.Tx) {
    State { schedules, register } = after  // A new table won't compile until it's listed here.

    none_lost = tx.role >= admin_role
      or register.all_changes(before.register, (_, _, entry) => entry is not none)
    tx.guard_rule("only the admin can remove a record", none_lost)

    // Late minutes are worked out from the start that's stored in each entry.
    bells_stay = schedules.all_changes(before.schedules, (from, _, _) => {
      after.keeps_bells_of(before, from) or not after.has_records_under(from)
    })

    tx.guard_rule(
      "a period's start can't change on a day that has records",
      bells_stay,
      message: "That would move or drop a period on a day that has records. Delete that day first.",
    )

    tx.guard_rule(
      "there are at most 5,000 schedules",
      schedules.size() <= max(5_000, before.schedules.size()),
      message: "There are too many schedules.",
    )
  }
}
