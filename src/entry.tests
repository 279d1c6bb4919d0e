const absent = Mark { status: :absent }
const excused = Mark { status: :excused }

fn late(arrival: Minute) -> Mark { Mark { status: :late, arrival } }
fn teacher(mark: Mark) -> Entry { Entry.of(:class_register, mark, 480) }
fn desk(mark: Mark) -> Entry { Entry.of(:front_desk, mark, 480) }

test "two rows from one system are merged, and aren't a conflict" {
  entry = desk(late(490)).combined_with(desk(late(500)))
  expect entry.late_minutes() == 10 and not entry.is_conflict()
}

test "a later upload corrects its own system's mark" {
  first = teacher(late(485)).combined_with(desk(late(490)))
  expect first.late_minutes() == 5 and first.is_conflict()
  corrected = first.updated_by(teacher(late(490)))
  expect corrected.late_minutes() == 10 and not corrected.is_conflict()
}

// An excuse outlasts a later upload that has only the other system's absence.
expect desk(excused).updated_by(teacher(absent)).merged == excused
expect teacher(excused).updated_by(desk(absent)).merged == excused

// Earlier releases kept an excuse's time, even from before the period's start.
test "an entry that was saved with an excuse's early time is valid, and an upload mends it" {
  saved = Entry {
    start: 480,
    class_register: late(500),
    front_desk: Mark { status: :excused, arrival: 0 },
    merged: Mark { status: :present, arrival: 0 },
  }

  mended = saved.updated_by(each(teacher(late(500)), desk(Mark { status: :excused, arrival: 0 })))
  expect mended.merged == late(500) and mended.front_desk == excused
}

test "a conflict needs a person, unless it's absent against excused or late against late" {
  marks = [absent, excused, Mark { status: :present }, late(485), late(490)]
  needs_a_person = ["..xxx", "..xxx", "xx.xx", "xxx..", "xxx.."]
  (row, column) = (each(0..5), each(0..5))
  entry = teacher(marks[row]).combined_with(desk(marks[column]))
  expect entry.is_unsettled() == (needs_a_person[row][column] == 'x')
  expect not teacher(marks[row]).is_unsettled() and not desk(marks[row]).is_unsettled()
}
