// One line of the merged register: what each system said about a student-period, their merge, and
// any ruling on it.
import server/store
import ./clock { Minute }
import ./mark { conflict, is_merge_of, Mark, merge }
import ./ruling { Ruling }

// The two systems. Their names are those of the upload form's fields.
pub type Source = class_register | front_desk

// For each system, whether it has an excuse that its mark doesn't show, since another row of the
// same file outranked it.
pub data OutrankedExcuses { class_register: Bool = false, front_desk: Bool = false }

// Each system's own mark is kept, so that a later upload can correct one and keep the other.
// Stored entries are checked as they're read, so a change to `merge` needs an upgrade for them.
pub type Entry {
  pub readonly start: Minute,
  pub readonly class_register: Mark?,
  pub readonly front_desk: Mark?,
  pub readonly merged: Mark,
  pub readonly ruling: Ruling? = none,
  pub readonly outranked: OutrankedExcuses = OutrankedExcuses {},
}
  where fits(class_register, start)
    and fits(front_desk, start)
    and merged == merge_known(class_register, front_desk, start)
  claim if @outranked.class_register { @class_register?.status is some(:present | :late) }
  claim if @outranked.front_desk { @front_desk?.status is some(:present | :late) }
  // The harms, whatever the order of rulings and uploads: an excused student who's reported absent,
  // two late records that don't give the earlier arrival, and negative late minutes.
  claim if @class_register?.status == :excused or @front_desk?.status == :excused {
    mark_reported(@ruling, @merged).status is not :absent
  }
  claim if @outranked.class_register or @outranked.front_desk {
    mark_reported(@ruling, @merged).status is not :absent
  }
  claim if @class_register?.status == :late and @front_desk?.status == :late {
    mark_reported(@ruling, @merged) == @merged
  }
  claim mark_reported(@ruling, @merged).fits(@start)

pub Entry is store.Row

fn fits(mark: Mark?, start: Minute) -> Bool { mark?.fits(start) else true }

fn merge_known(a: Mark?, b: Mark?, start: Minute) -> Mark? {
  if a is some(first) and b is some(second) { merge(first, second, start) } else { a else b }
}

fn mark_reported(ruling: Ruling?, merged: Mark) -> Mark {
  if ruling is some(made) and not made.is_lapsed { made.mark } else { merged }
}

// What one system's newest rows say: their merge, and whether any of them is an excuse. An entry is
// built from these, and `Entry.record_from` gives them back.
data SystemRecord { mark: Mark, has_excuse: Bool }

fn has_outranked_excuse(record: SystemRecord?) -> Bool {
  record is some(SystemRecord { mark: Mark { status: :present | :late, .. }, has_excuse: true })
}

// Merges one system's rows. A placeholder has to go first, or it would make a late row beside it
// present.
fn merge_rows(a: SystemRecord?, b: SystemRecord?, start: Minute) -> SystemRecord? {
  (first, second) = (a?.mark.without_placeholder(start), b?.mark.without_placeholder(start))
  SystemRecord {
    mark: try merge_known(first, second, start),
    has_excuse: a?.has_excuse == true or b?.has_excuse == true,
  }
}

fn Entry.new(start: Minute, register: SystemRecord?, desk: SystemRecord?) -> Entry {
  require fits(register?.mark, start), fits(desk?.mark, start)

  // Every new entry is made here, so none has a status that neither system gave.
  claim result.merged.status == register?.mark.status or result.merged.status == desk?.mark.status

  // A mark that an earlier release stored may have a placeholder, just as a row may.
  class_register = register?.mark.without_placeholder(start)
  front_desk = desk?.mark.without_placeholder(start)
  merged = merge_known(class_register, front_desk, start) else panic("an entry has a mark")
  outranked = OutrankedExcuses {
    class_register: has_outranked_excuse(register),
    front_desk: has_outranked_excuse(desk),
  }

  Entry { start, class_register, front_desk, merged, outranked }
}

pub fn Entry.of(source: Source, mark: Mark, start: Minute) -> Entry {
  require mark.fits(start)

  record = SystemRecord { mark, has_excuse: mark.status is :excused }
  match source {
    :class_register => Entry(start, record, none)
    :front_desk => Entry(start, none, record)
  }
}

fn Entry.record_from(self, source: Source) -> SystemRecord? {
  (mark, is_outranked) = match source {
    :class_register => (try @class_register, @outranked.class_register)
    :front_desk => (try @front_desk, @outranked.front_desk)
  }

  SystemRecord { mark, has_excuse: mark.status is :excused or is_outranked }
}

// Whether either system's newest rows include an excuse, whatever they were merged into.
pub fn Entry.has_excuse(self) -> Bool {
  claim if result { @reported().status is not :absent }

  @record_from(:class_register)?.has_excuse == true or @record_from(:front_desk)?.has_excuse == true
}

// Combines two entries as rows of one upload. If a file has a student-period twice, both rows
// count.
pub fn Entry.combined_with(self, other: Entry) -> Entry {
  require @start == other.start

  Entry(
    @start,
    merge_rows(@record_from(:class_register), other.record_from(:class_register), @start),
    merge_rows(@record_from(:front_desk), other.record_from(:front_desk), @start),
  )
}

// This entry's record from each system, or the other's where it has none. It has no ruling.
fn Entry.laid_over(self, other: Entry) -> Entry {
  require @start == other.start

  Entry(
    @start,
    @record_from(:class_register) else other.record_from(:class_register),
    @record_from(:front_desk) else other.record_from(:front_desk),
  )
}

// Applies a later upload. A system's new record replaces its old one, which stays if there's none.
// Any ruling is kept, but lapses for good if `makes_ruling_lapse` says so.
pub fn Entry.updated_by(self, newer: Entry) -> Entry {
  require @start == newer.start

  updated = newer.laid_over(self)
  ruling = @ruling else return updated
  is_lapsed = ruling.is_lapsed or makes_ruling_lapse(self, updated, ruling.mark)
  Entry { ..updated, ruling: Ruling { ..ruling, is_lapsed } }
}

// A ruling lapses when a system has news and the merge then differs from the ruling. One of absent
// also lapses when there's an excuse, even an outranked one.
fn makes_ruling_lapse(before: Entry, after: Entry, ruled: Mark) -> Bool {
  // Dropping a placeholder that an earlier release stored tells the office nothing new.
  is_news = after.class_register != before.class_register?.without_placeholder(before.start)
    or after.front_desk != before.front_desk?.without_placeholder(before.start)
  (is_news and after.merged != ruled) or (ruled.status is :absent and after.has_excuse())
}

// Only old_ids.stet needs this, for a record that moves here from an untrimmed id. It counts as an
// upload, but only for a system that this entry lacks.
pub fn Entry.filled_in_by_moved(self, moved: Entry) -> Entry {
  require @start == moved.start

  fills_a_gap = (@class_register is none and moved.class_register is not none)
    or (@front_desk is none and moved.front_desk is not none)
  if fills_a_gap { @updated_by(@laid_over(moved)) } else { self }
}

// Why the office can't rule that a record is to have some mark.
pub type Objection = is_excused | both_are_late | is_before_start

pub fn Entry.objection_to(self, mark: Mark) -> Objection? {
  if mark.status is :absent and @has_excuse() { return :is_excused }
  if @class_register?.status == :late and @front_desk?.status == :late { return :both_are_late }
  if mark.fits(@start) { none } else { :is_before_start }
}

pub fn Entry.with_ruling(self, ruling: Ruling?) -> Entry {
  require if ruling is some(new) { @objection_to(new.mark) is none }

  Entry { ..self, ruling }
}

pub fn Entry.has_standing_ruling(self) -> Bool { @ruling is some(ruling) and not ruling.is_lapsed }

// What the lists and the district are given.
pub fn Entry.reported(self) -> Mark {
  claim match @ruling {
    some(Ruling { is_lapsed: false, mark, .. }) => result == mark
    else => result == @merged
  }

  mark_reported(@ruling, @merged)
}

pub fn Entry.late_minutes(self) -> Int? {
  claim if result is some(minutes) { minutes >= 0 }
  claim if @class_register is some(Mark { status: :late, arrival: some(first) })
      and @front_desk is some(Mark { status: :late, arrival: some(second) }) {
    @reported().arrival == min(first, second) and result == min(first, second) - @start
  }

  @reported().late_minutes(@start)
}

pub fn Entry.is_conflict(self) -> Bool {
  @class_register is some(first) and @front_desk is some(second) and conflict(first, second)
}

// Whether the record needs a person. SPEC.md's own rules settle the other conflicts.
pub fn Entry.is_unsettled(self) -> Bool {
  // The harm: a ruling that has stopped being reported, with nobody told.
  claim if @ruling is some(ruling) and @reported() != ruling.mark { result }
  claim if @ruling?.is_lapsed == true { result }

  if @ruling is some(ruling) { return ruling.is_lapsed }
  match (@class_register?.status, @front_desk?.status) {
    (some(:absent), some(:excused)) | (some(:excused), some(:absent)) => false
    (some(:late), some(:late)) => false
    else => @is_conflict()
  }
}

// Whether each system's mark is the merge of these records from it.
pub spec fn Entry.is_made_from(self, register_marks: [Mark], desk_marks: [Mark]) -> Bool {
  is_merge_of(@class_register, register_marks, @start)
    and is_merge_of(@front_desk, desk_marks, @start)
}

pub proof fn Entry.merges_both_systems(self, register_marks: [Mark], desk_marks: [Mark]) {
  require @is_made_from(register_marks, desk_marks)
  claim is_merge_of(@merged, register_marks + desk_marks, @start)
}

pub proof fn systems_can_be_swapped(entry: Entry, swapped: Entry) {
  require swapped.start == entry.start
  require swapped.class_register == entry.front_desk, swapped.front_desk == entry.class_register
  claim swapped.merged == entry.merged
  claim swapped.is_conflict() == entry.is_conflict()
}
