const absent = Mark { status: :absent }
const excused = Mark { status: :excused }

fn late(arrival: Minute) -> Mark { Mark { status: :late, arrival } }
fn teacher(mark: Mark) -> Entry { Entry.of(:class_register, mark, 480) }
fn desk(mark: Mark) -> Entry { Entry.of(:front_desk, mark, 480) }

test "two rows from one system are merged, and aren't a conflict" {
  entry = desk(late(490)).combined_with(desk(late(500)))
  expect entry.late_minutes() == 10 and not entry.is_conflict()
}

test "a later upload corrects its own system's mark" {
  first = teacher(late(485)).combined_with(desk(late(490)))
  expect first.late_minutes() == 5 and first.is_conflict()
  corrected = first.updated_by(teacher(late(490)))
  expect corrected.late_minutes() == 10 and not corrected.is_conflict()
}

// An excuse outlasts a later upload that has only the other system's absence.
expect desk(excused).updated_by(teacher(absent)).merged == excused
expect teacher(excused).updated_by(desk(absent)).merged == excused

// Earlier releases kept an excuse's time, even from before the period's start.
fn saved_with_placeholder() -> Entry {
  Entry {
    start: 480,
    class_register: late(500),
    front_desk: Mark { status: :excused, arrival: 0 },
    merged: Mark { status: :present, arrival: 0 },
  }
}

test "an entry that was saved with an excuse's early time is valid, and an upload mends it" {
  saved = saved_with_placeholder()
  mended = saved.updated_by(each(teacher(late(500)), desk(Mark { status: :excused, arrival: 0 })))
  expect mended.merged == late(500) and mended.front_desk == excused
}

test "an old excuse's early time doesn't cancel a late row that it's combined with" {
  combined = saved_with_placeholder().combined_with(desk(late(490)))
  expect combined.front_desk == late(490) and combined.merged == late(490)
}

test "an old entry that has nothing to fill in stays just as it is" {
  expect saved_with_placeholder().filled_in_by_moved(both(absent, absent))
    == saved_with_placeholder()
}

test "a conflict needs a person, unless it's absent against excused or late against late" {
  marks = [absent, excused, Mark { status: :present }, late(485), late(490)]
  needs_a_person = ["..xxx", "..xxx", "xx.xx", "xxx..", "xxx.."]
  (row, column) = (each(0..5), each(0..5))
  entry = teacher(marks[row]).combined_with(desk(marks[column]))
  expect entry.is_unsettled() == (needs_a_person[row][column] == 'x')
  expect not teacher(marks[row]).is_unsettled() and not desk(marks[row]).is_unsettled()
}

// Rulings

const present = Mark { status: :present }

fn both(register: Mark, front_desk: Mark) -> Entry {
  teacher(register).combined_with(desk(front_desk))
}

fn Entry.ruled(self, mark: Mark) -> Entry {
  @with_ruling(Ruling { mark, reason: "a note", by: "ann", at: Moment.epoch() })
}

expect each(desk(excused), both(excused, present)).objection_to(absent) == :is_excused

expect both(late(485), Mark { status: :late }).objection_to(each(excused, late(485)))
  == :both_are_late

expect desk(absent).objection_to(late(479)) == :is_before_start
expect both(late(490), present).objection_to(each(absent, excused, present, late(480))) is none

test "a ruling is reported in place of the merge, and changes nothing else" {
  entry = both(late(510), excused)
  ruled = entry.ruled(late(490))
  expect ruled.reported() == late(490) and ruled.late_minutes() == 10
  expect ruled.is_conflict() and not ruled.is_unsettled() and ruled.with_ruling(none) == entry
  expect entry.ruled(each(excused, Mark { status: :late })).late_minutes() is none
}

test "a ruling stands through an upload that repeats or leaves out a row" {
  ruled = both(absent, present).ruled(absent)
  expect ruled.updated_by(each(teacher(absent), desk(present), both(absent, present))) == ruled
}

test "a ruling lapses for good when a system's record changes, even if the merge doesn't" {
  change = each(teacher(excused), desk(Mark { status: :present, arrival: 475 }))
  lapsed = both(absent, present).ruled(absent).updated_by(change)
  for entry in [
    lapsed,
    lapsed.updated_by(both(absent, present)),
    lapsed.updated_by(both(absent, absent)),
  ] {
    expect entry.ruling?.is_lapsed == true and entry.reported() == entry.merged
    expect entry.is_unsettled()
  }
}

expect not teacher(absent).ruled(excused).updated_by(desk(absent)).has_standing_ruling()

test "a ruling stands when the systems catch up with it exactly" {
  ruled = both(late(510), excused).ruled(late(490))
  expect ruled.updated_by(desk(late(490))).has_standing_ruling()
  expect not ruled.updated_by(desk(each(late(489), late(491)))).has_standing_ruling()
}

test "an excuse that an earlier release merged away counts once it's uploaded again" {
  ruled = both(absent, present).ruled(absent)
  again = ruled.updated_by(desk(excused).combined_with(desk(present)))
  expect not again.has_standing_ruling() and again.objection_to(absent) == :is_excused
  expect again.merged == ruled.merged and again.front_desk == ruled.front_desk
}

test "a ruling stands when an upload only drops an excuse's early time" {
  ruled = saved_with_placeholder().ruled(excused)
  expect ruled.front_desk == saved_with_placeholder().front_desk
  mended = ruled.updated_by(each(teacher(late(500)), desk(Mark { status: :excused, arrival: 0 })))
  expect mended.merged == late(500) and mended.reported() == excused
}
