// Which schedule is in force on a day, and when one may change.
part of state

// The date of the schedule that's in force on a day, which is the latest that isn't after it.
spec fn in_force_since(schedules: store.Table<Date, Schedule>, date: Date) -> Date? {
  opaque

  claim if result is some(from) { from <= date and schedules.row(from) is not none }
  claim every other: Date {
    if other <= date and schedules.row(other) is not none { result is some(from) and other <= from }
  }

  latest_of(schedules.contents().keys().filter(from => from <= date))
}

spec fn latest_of(dates: [Date]) -> Date? {
  claim if result is some(latest) { dates.has(latest) }
  claim every date in dates { result is some(latest) and date <= latest }

  last = try dates.last()
  if latest_of(dates[..dates.size - 1]) is some(other) and last < other { other } else { last }
}

pub spec fn State.in_force_on(self, date: Date) -> Schedule? {
  @schedules.row(try in_force_since(@schedules, date))
}

// When this period starts on this day, if the day's schedule has it.
pub spec fn State.start_in_force(self, slot: Slot) -> Minute? {
  (date, _, period) = slot
  (try @in_force_on(date)).starts.get(period)
}

// Late minutes are worked out from the start that's stored in each entry, so it has to be the one
// in the day's schedule.
pub spec fn State.is_valid(self) -> Bool {
  every slot: Slot {
    if @register.row(slot) is some(entry) { @start_in_force(slot) == entry.start }
  }
}

pub proof fn new_state_is_valid() { claim State {}.is_valid() }

pub fn State.schedule_on(self, date: Date) -> Schedule? {
  claim identical(result, @in_force_on(date))

  proof walks_compare_dates(date)
  from = @schedules.all().through(date).reversed().limit(1).keys().first()
  prove from == in_force_since(@schedules, date)
  @schedules.get(try from)
}

// Whether `date` is one of the days from `from` until the next schedule takes over.
spec fn State.is_under(self, from: Date, date: Date) -> Bool {
  from <= date and every later: Date {
    if from < later <= date { @schedules.row(later) is none }
  }
}

spec fn State.governs_a_record(self, from: Date) -> Bool {
  any slot: Slot { @is_under(from, slot.0) and @register.row(slot) is not none }
}

// The first day that has records, from this date until the next schedule takes over.
fn State.first_recorded_day_under(self, from: Date) -> Date? {
  claim (result is not none) == @governs_a_record(from)

  proof walks_compare_dates(from)
  first = @register.all().from(from).limit(1).keys().first()
  prove every slot: Slot {
    if from <= slot.0 and @register.row(slot) is not none { first is some(key) and key.0 <= slot.0 }
  }

  (first_day, _, _) = first else return none
  proof walks_compare_dates(first_day)
  between = @schedules.all().after(from).through(first_day)
  prove every day: Date {
    between.plan.rows.has(day) == (from < day <= first_day and @schedules.row(day) is not none)
  }

  prove if between.plan.rows.size() > 0 { between.plan.rows.has(between.plan.rows.keys()[0]) }
  if between.count() == 0 { first_day } else { none }
}

fn State.last_recorded_day_under(self, from: Date) -> Date? {
  var records = @register.all().from(from)
  if @schedules.all().after(from).limit(1).keys().first() is some(next) {
    records = records.before(next)
  }

  (day, _, _) = try records.reversed().limit(1).keys().first()
  day
}

spec fn has_bells_of(now: Schedule?, was: Schedule?) -> Bool {
  before = was else return true
  now is some(after) and every period, start in before.starts { after.starts.get(period) == start }
}

// The first day with records, from this date until the next schedule, unless those days still have
// every period of the schedule that `was` in force, at the same time.
fn State.day_in_the_way(self, from: Date, was: Schedule?) -> Date? {
  claim (result is none) == (has_bells_of(@in_force_on(from), was) or not @governs_a_record(from))

  before = try was
  is_same = @schedule_on(from) is some(now)
    and before.starts.all((period, start) => now.starts.get(period) == start)
  if is_same { none } else { @first_recorded_day_under(from) }
}

// The message is logged too. A date is safe there, since it says nothing of any student.
fn refuse_change(from: Date, first: Date, last: Date) -> error.Error {
  cause: LogLine = if first == last {
    "That would move or drop a period on {first}, which has records."
  } else {
    "That would move or drop a period on the days with records from {first} to {last}."
  }

  warning: Literal = "Such a day has to be deleted first, and deleting a day loses its rulings."
  advice: Literal = if last > from {
    " Days can be spared by first putting their current schedule on the first day that shouldn't change."
  } else {
    ""
  }

  error.conflict(error.any_text("{cause} {warning}{advice}"))
}

// Sets the schedule that begins on this date, or with none, deletes it. If this fails, the state
// has to be discarded, as `database.write` does.
pub fn State.change_schedule(edit self, from: Date, take schedule: Schedule?) {
  claim identical(@schedules.row(from), old schedule)
  claim @schedules.differs_only_at(old @schedules, from) and identical(@register, old @register)
  claim succeeds
    == (has_bells_of(@in_force_on(from), (old self).in_force_on(from))
      or not @governs_a_record(from))
  claim if succeeds and (old self).is_valid() { @is_valid() }

  was = @schedule_on(from)
  match take schedule {
    some(new) => @schedules.put(from, new)
    none => @schedules.remove(from)
  }

  if @day_in_the_way(from, was) is some(first) {
    last = @last_recorded_day_under(from) else panic("a day is in the way")
    fail refuse_change(from, first, last)
  }

  prove every slot: Slot {
    if @register.row(slot) is not none and (old self).start_in_force(slot) is not none {
      @start_in_force(slot) == (old self).start_in_force(slot)
    }
  } by {
    start_is_kept(old self, self, from, slot)
  }
}
