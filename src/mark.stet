// What is recorded of one student in one period, and how two such records are merged.
import ./clock { Minute }

// When two records disagree, the higher rank wins.
pub table Status | rank: Int {
  absent         | 0
  excused        | 1
  present        | 2
  late           | 3
}

// A late mark may have no arrival, since a teacher doesn't always note the time.
pub data Mark { status: Status, arrival: Minute? = none } where status != :absent or arrival is none

// Whether the mark makes sense in a period with this start. Nobody is late before it has begun.
pub fn Mark.fits(self, start: Minute) -> Bool {
  not (@status is :late and @arrival is some(arrival) and arrival < start)
}

// An excuse's time from before the period's start isn't an arrival, but a placeholder like 00:00.
pub fn Mark.without_placeholder(self, start: Minute) -> Mark {
  claim result.status == @status and result.arrival == arrival_in(self, start)

  is_placeholder = @status is :excused and @arrival is some(time) and time < start
  if is_placeholder { Mark { status: :excused } } else { self }
}

// When a record has the student arrive. An excuse's time only counts from the period's start on.
pub spec fn arrival_in(mark: Mark, start: Minute) -> Minute? {
  time = try mark.arrival
  if mark.status is not :excused or start <= time { time } else { none }
}

// Returns none unless the student was late at a known time.
pub fn Mark.late_minutes(self, start: Minute) -> Int? {
  require @fits(start)
  claim (result is not none) == (@status is :late and @arrival is not none)
  claim if result is some(minutes) { minutes >= 0 and @arrival == start + minutes }

  if @status is :late and @arrival is some(arrival) { arrival - start } else { none }
}

fn earliest(a: Minute?, b: Minute?) -> Minute? {
  if a is some(first) and b is some(second) { min(first, second) } else { a else b }
}

// Merges two records of the same student in a period that begins at `start`.
pub fn merge(a: Mark, b: Mark, start: Minute) -> Mark {
  require a.fits(start), b.fits(start)
  claim result.fits(start)

  // Excused beats absent.
  claim if a.status is :excused and b.status is :absent { result.status is :excused }
  claim if a.status is :absent and b.status is :excused { result.status is :excused }

  // Two late records stay late, and the earliest recorded arrival is kept.
  claim if a.status is :late and b.status is :late { result.status is :late }
  claim if a.arrival is some(given) { result.arrival is some(kept) and kept <= given }
  claim if b.arrival is some(given) { result.arrival is some(kept) and kept <= given }
  claim result.arrival == a.arrival or result.arrival == b.arrival

  // The harms: an absence that one system denies, and a status that neither system gave.
  claim (result.status is :absent) == (a.status is :absent and b.status is :absent)
  claim if result.status is :excused { a.status is :excused or b.status is :excused }
  claim if result.status is :late { a.status is :late or b.status is :late }

  // The exception is an excuse that still has its placeholder, as only an old stored entry can.
  claim if result.status is :present and a.status is not :present and b.status is not :present {
    (a.status is :late or b.status is :late) and result.arrival is some(kept) and kept < start
  }

  status = if a.status.rank >= b.status.rank { a.status } else { b.status }
  merged = Mark { status, arrival: earliest(a.arrival, b.arrival) }

  // One record says late, but the other has the student there before the period began.
  if merged.fits(start) { merged } else { Mark { ..merged, status: :present } }
}

pub proof fn sources_can_be_swapped(a: Mark, b: Mark, start: Minute) {
  require a.fits(start), b.fits(start)
  claim merge(a, b, start) == merge(b, a, start)
}

// With the lemma above, these make the order and the repeats of the marks irrelevant. The lemmas on
// `is_merge_of` say that too, but not of an old stored excuse that still has its placeholder.
pub proof fn grouping_and_repeats_are_ignored(a: Mark, b: Mark, c: Mark, start: Minute) {
  require a.fits(start), b.fits(start), c.fits(start)
  claim merge(merge(a, b, start), c, start) == merge(a, merge(b, c, start), start)
  claim merge(a, a, start) == a
}

// The precedence for any number of records at once. It mustn't use `merge` or the ranks, since
// it's what they are checked against. It's none only if there are no records.
pub spec fn is_merge_of(merged: Mark?, marks: [Mark], start: Minute) -> Bool {
  Mark { status, arrival } = merged else return marks.is_empty()
  is_late = has_status(marks, :late) and not (arrival is some(time) and time < start)
  was_there = has_status(marks, :late) or has_status(marks, :present)
  has_status(marks, status) and is_earliest_of(arrival, marks, start) and match status {
    :late => is_late
    :present => not is_late
    :excused => not was_there
    :absent => not has_status(marks, :excused) and not was_there
  }
}

pub spec fn has_status(marks: [Mark], status: Status) -> Bool {
  any mark in marks { mark.status == status }
}

spec fn is_earliest_of(arrival: Minute?, marks: [Mark], start: Minute) -> Bool {
  is_given = arrival is none or any mark in marks { arrival_in(mark, start) == arrival }
  is_given and every mark in marks {
    if arrival_in(mark, start) is some(given) { arrival is some(kept) and kept <= given }
  }
}

pub proof fn one_mark_is_its_own_merge(mark: Mark, start: Minute) {
  require mark.fits(start)
  claim is_merge_of(mark.without_placeholder(start), [mark], start)
}

pub proof fn merges_combine(a: Mark, a_marks: [Mark], b: Mark, b_marks: [Mark], start: Minute) {
  require is_merge_of(a, a_marks, start), is_merge_of(b, b_marks, start)
  claim is_merge_of(merge(a, b, start), a_marks + b_marks, start)
}

// `is_merge_of` allows only one answer, whatever the order and the repeats of the records.
pub proof fn same_marks_merge_alike(
  a: Mark?,
  a_marks: [Mark],
  b: Mark?,
  b_marks: [Mark],
  start: Minute,
) {
  require is_merge_of(a, a_marks, start), is_merge_of(b, b_marks, start)
  require every mark in a_marks { b_marks.has(mark) }, every mark in b_marks { a_marks.has(mark) }
  claim a == b
}

// Whether two systems' records disagree in a way that the office should look at.
pub fn conflict(a: Mark, b: Mark) -> Bool {
  if a.status != b.status { return true }
  a.status is :late and a.arrival is some(first) and b.arrival is some(second) and first != second
}
