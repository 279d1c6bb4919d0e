const start = 480
const absent = Mark { status: :absent }
const excused = Mark { status: :excused }
const present = Mark { status: :present }
const late = Mark { status: :late }

fn Mark.at(self, arrival: Minute) -> Mark { Mark { ..self, arrival } }

expect merge(absent, excused, start) == excused
expect merge(each(absent, excused), present, start) == present
expect merge(each(absent, excused, present, late), late.at(490), start) == late.at(490)
expect merge(late.at(495), late.at(490), start) == late.at(490)

// The earliest arrival counts, whatever its row's status.
expect merge(present.at(483), late.at(490), start) == late.at(483)
expect merge(present.at(480), late.at(490), start) == late.at(480)
expect merge(present.at(479), late.at(490), start) == present.at(479)

expect excused.at(each(0, 479)).without_placeholder(start) == excused
expect excused.at(480).without_placeholder(start) == excused.at(480)
expect present.at(0).without_placeholder(start) == present.at(0)

// A stored entry that still has a placeholder has to merge as it did, or it couldn't be read.
expect merge(excused.at(0), late.at(490), start) == present.at(0)

expect late.at(492).late_minutes(start) == 12
expect late.at(480).late_minutes(start) == 0
expect each(late, absent, present.at(492), excused.at(492)).late_minutes(start) is none
expect not late.at(479).fits(start)

expect conflict(absent, excused)
expect conflict(present, late)
expect conflict(late.at(490), late.at(491))
expect not conflict(late.at(490), each(late, late.at(490)))
expect not conflict(present.at(470), present.at(475))
