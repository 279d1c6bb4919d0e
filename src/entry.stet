// One line of the merged register: what each system said about a student-period, their merge, and
// any ruling on it.
import server/store
import ./clock { Minute }
import ./mark { conflict, is_merge_of, Mark, merge }
import ./ruling { Ruling }

// The two systems. Their names are those of the upload form's fields.
pub type Source = class_register | front_desk

// For each system, whether its rows have an excuse.
pub data Excuses { class_register: Bool = false, front_desk: Bool = false }

// Each system's own mark is kept, so that a later upload can correct one and keep the other.
// Stored entries are checked as they're read, so a change to `merge` needs an upgrade for them.
pub type Entry {
  pub readonly start: Minute,
  pub readonly class_register: Mark?,
  pub readonly front_desk: Mark?,
  pub readonly merged: Mark,
  pub readonly ruling: Ruling? = none,

  // The excuses that the marks don't show, since another row of the same file outranked them.
  pub readonly outranked: Excuses = Excuses {},
}
  where fits(class_register, start)
    and fits(front_desk, start)
    and merged == merge_known(class_register, front_desk, start)
  claim if @outranked.class_register { @class_register?.status is some(:present | :late) }
  claim if @outranked.front_desk { @front_desk?.status is some(:present | :late) }
  // The harms, whatever the order of rulings and uploads: an excused student who's reported absent,
  // two late records that don't give the earlier arrival, and negative late minutes.
  claim if @class_register?.status == :excused or @front_desk?.status == :excused {
    mark_reported(@ruling, @merged).status is not :absent
  }
  claim if @outranked.class_register or @outranked.front_desk {
    mark_reported(@ruling, @merged).status is not :absent
  }
  claim if @class_register?.status == :late and @front_desk?.status == :late {
    mark_reported(@ruling, @merged) == @merged
  }
  claim mark_reported(@ruling, @merged).fits(@start)

pub Entry is store.Row

fn fits(mark: Mark?, start: Minute) -> Bool { mark?.fits(start) else true }

fn merge_known(a: Mark?, b: Mark?, start: Minute) -> Mark? {
  if a is some(first) and b is some(second) { merge(first, second, start) } else { a else b }
}

// A placeholder has to go first, or it would make a late row beside it present.
fn merge_rows(a: Mark?, b: Mark?, start: Minute) -> Mark? {
  merge_known(a?.without_placeholder(start), b?.without_placeholder(start), start)
}

fn mark_reported(ruling: Ruling?, merged: Mark) -> Mark {
  if ruling is some(made) and not made.is_lapsed { made.mark } else { merged }
}

fn Entry.new(start: Minute, class_register: Mark?, front_desk: Mark?, excuses: Excuses) -> Entry {
  require fits(class_register, start), fits(front_desk, start)

  // Every new entry is made here, so none has a status that neither system gave.
  claim result.merged.status == class_register?.status or result.merged.status == front_desk?.status

  // A mark that an earlier release stored may have a placeholder, just as a row may.
  register = class_register?.without_placeholder(start)
  desk = front_desk?.without_placeholder(start)
  merged = merge_known(register, desk, start) else panic("an entry has a mark")
  outranked = Excuses {
    class_register: excuses.class_register and register?.status is some(:present | :late),
    front_desk: excuses.front_desk and desk?.status is some(:present | :late),
  }

  Entry { start, class_register: register, front_desk: desk, merged, outranked }
}

pub fn Entry.of(source: Source, mark: Mark, start: Minute) -> Entry {
  require mark.fits(start)

  match source {
    :class_register => Entry(start, mark, none, Excuses {})
    :front_desk => Entry(start, none, mark, Excuses {})
  }
}

// Whether each system's newest rows include an excuse, whatever they were merged into.
pub fn Entry.excuses(self) -> Excuses {
  Excuses {
    class_register: @class_register?.status == :excused or @outranked.class_register,
    front_desk: @front_desk?.status == :excused or @outranked.front_desk,
  }
}

pub fn Entry.has_excuse(self) -> Bool {
  claim if result { @reported().status is not :absent }

  @excuses().class_register or @excuses().front_desk
}

// Combines two entries as rows of one upload. If a file has a student-period twice, both rows
// count.
pub fn Entry.combined_with(self, other: Entry) -> Entry {
  require @start == other.start

  Entry(
    @start,
    merge_rows(@class_register, other.class_register, @start),
    merge_rows(@front_desk, other.front_desk, @start),
    Excuses {
      class_register: @excuses().class_register or other.excuses().class_register,
      front_desk: @excuses().front_desk or other.excuses().front_desk,
    },
  )
}

// What the class register said in one entry, with what the front desk said in another.
fn Entry.of_systems(register: Entry, desk: Entry) -> Entry {
  require register.start == desk.start

  excuses = Excuses {
    class_register: register.excuses().class_register,
    front_desk: desk.excuses().front_desk,
  }

  Entry(register.start, register.class_register, desk.front_desk, excuses)
}

// Applies a later upload. A system's new mark replaces its old one, which stays if there's none.
pub fn Entry.updated_by(self, newer: Entry) -> Entry {
  require @start == newer.start

  updated = Entry.of_systems(
    if newer.class_register is none { self } else { newer },
    if newer.front_desk is none { self } else { newer },
  )
  ruling = @ruling else return updated

  // Dropping a placeholder that an earlier release stored tells the office nothing new.
  is_news = updated.class_register != @class_register?.without_placeholder(@start)
    or updated.front_desk != @front_desk?.without_placeholder(@start)
  is_lapsed = ruling.is_lapsed
    or (is_news and updated.merged != ruling.mark)
    or (ruling.mark.status is :absent and updated.has_excuse())
  Entry { ..updated, ruling: Ruling { ..ruling, is_lapsed } }
}

// Takes another entry's marks as an upload would, but only for a system that this one lacks.
pub fn Entry.filled_in_by(self, other: Entry) -> Entry {
  require @start == other.start

  if @class_register is none and other.class_register is not none {
    @updated_by(Entry.of_systems(other, self))
  } else if @front_desk is none and other.front_desk is not none {
    @updated_by(Entry.of_systems(self, other))
  } else {
    self
  }
}

// Why the office can't rule that a record is to have some mark.
pub type Objection = is_excused | both_are_late | is_before_start

pub fn Entry.objection_to(self, mark: Mark) -> Objection? {
  if mark.status is :absent and @has_excuse() { return :is_excused }
  if @class_register?.status == :late and @front_desk?.status == :late { return :both_are_late }
  if mark.fits(@start) { none } else { :is_before_start }
}

pub fn Entry.with_ruling(self, ruling: Ruling?) -> Entry {
  require if ruling is some(new) { @objection_to(new.mark) is none }

  Entry { ..self, ruling }
}

pub fn Entry.has_standing_ruling(self) -> Bool { @ruling is some(ruling) and not ruling.is_lapsed }

// What the lists and the district are given.
pub fn Entry.reported(self) -> Mark {
  claim match @ruling {
    some(Ruling { is_lapsed: false, mark, .. }) => result == mark
    else => result == @merged
  }

  mark_reported(@ruling, @merged)
}

pub fn Entry.late_minutes(self) -> Int? {
  claim if result is some(minutes) { minutes >= 0 }
  claim if @class_register is some(Mark { status: :late, arrival: some(first) })
      and @front_desk is some(Mark { status: :late, arrival: some(second) }) {
    @reported().arrival == min(first, second) and result == min(first, second) - @start
  }

  @reported().late_minutes(@start)
}

pub fn Entry.is_conflict(self) -> Bool {
  @class_register is some(first) and @front_desk is some(second) and conflict(first, second)
}

// Whether the record needs a person. SPEC.md's own rules settle the other conflicts.
pub fn Entry.is_unsettled(self) -> Bool {
  // The harm: a ruling that has stopped being reported, with nobody told.
  claim if @ruling is some(ruling) and @reported() != ruling.mark { result }
  claim if @ruling?.is_lapsed == true { result }

  if @ruling is some(ruling) { return ruling.is_lapsed }
  match (@class_register?.status, @front_desk?.status) {
    (some(:absent), some(:excused)) | (some(:excused), some(:absent)) => false
    (some(:late), some(:late)) => false
    else => @is_conflict()
  }
}

// Whether each system's mark is the merge of these records from it.
pub spec fn Entry.is_made_from(self, register_marks: [Mark], desk_marks: [Mark]) -> Bool {
  is_merge_of(@class_register, register_marks, @start)
    and is_merge_of(@front_desk, desk_marks, @start)
}

pub proof fn Entry.merges_both_systems(self, register_marks: [Mark], desk_marks: [Mark]) {
  require @is_made_from(register_marks, desk_marks)
  claim is_merge_of(@merged, register_marks + desk_marks, @start)
}

pub proof fn systems_can_be_swapped(entry: Entry, swapped: Entry) {
  require swapped.start == entry.start
  require swapped.class_register == entry.front_desk, swapped.front_desk == entry.class_register
  claim swapped.merged == entry.merged
  claim swapped.is_conflict() == entry.is_conflict()
}
