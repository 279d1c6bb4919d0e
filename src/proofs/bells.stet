// Lemmas for the claims in bells.stet.
part of state

spec fn day_bound(date: Date) -> store.Prefix<Date> { date }
spec fn slot_bound(date: Date) -> store.Prefix<Slot> { date }

// The store compares dates by their day numbers, which agree with the calendar.
proof fn day_is_compared(day: Date, date: Date) {
  claim day_bound(date).follows(day) == (day < date)
  claim day_bound(date).covers(day) == (day == date)

  time.epoch_day_is_monotonic(day, date)
}

proof fn slot_is_compared(slot: Slot, date: Date) {
  claim slot_bound(date).follows(slot) == (slot.0 < date)
  claim slot_bound(date).covers(slot) == (slot.0 == date)

  time.epoch_day_is_monotonic(slot.0, date)
}

pub proof fn walks_compare_dates(date: Date) {
  claim every day: Date {
    day_bound(date).follows(day) == (day < date) and day_bound(date).covers(day) == (day == date)
  } by {
    day_is_compared(day, date)
  }

  claim every slot: Slot {
    slot_bound(date).follows(slot) == (slot.0 < date)
      and slot_bound(date).covers(slot) == (slot.0 == date)
  } by {
    slot_is_compared(slot, date)
  }
}

proof fn start_is_kept(before: State, after: State, from: Date, slot: Slot) {
  require after.schedules.differs_only_at(before.schedules, from)
  require has_bells_of(after.in_force_on(from), before.in_force_on(from))
    or not after.governs_a_record(from)
  require after.register.row(slot) is not none, before.start_in_force(slot) is not none
  claim after.start_in_force(slot) == before.start_in_force(slot)

  (date, _, _) = slot

  // A day either has the same schedule as `from`, both before and after, or isn't affected.
  if after.is_under(from, date) {
    prove in_force_since(before.schedules, from) == in_force_since(before.schedules, date)
    prove in_force_since(after.schedules, from) == in_force_since(after.schedules, date)
  } else {
    prove in_force_since(after.schedules, date) == in_force_since(before.schedules, date)
  }
}
