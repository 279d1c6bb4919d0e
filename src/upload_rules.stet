// Rules about whole uploads. Nothing calls these functions, and each is proved to return true.
part of upload

// SPEC.md's rules in its own words, for a student-period that has one row in each file. They hold
// whatever the register had before.
pub fn two_rows_follow_the_spec(edit state: State, rows: [Row], a: Row, b: Row) -> ProofOnly<Bool> {
  proved require rows.has(a) and rows.has(b) and a.slot == b.slot and a.source != b.source
  proved require every row in rows {
    if row.slot == a.slot { row == a or row == b }
  }

  claim result

  _ = apply(edit state, rows) catch _ { return proof_only(true) }
  proof two_rows_are_merged(
    state.register.row(a.slot),
    (old state).register.row(a.slot),
    rows,
    a,
    b,
  )
  proof_only(
    state.register.row(a.slot) is some(entry)
      and state.start_in_force(a.slot) is some(start)
      and follows_the_spec(entry, a.mark, b.mark, start),
  )
}

spec fn follows_the_spec(entry: Entry, a: Mark, b: Mark, start: Minute) -> Bool {
  match (a, b) {
    (Mark { status: :absent, .. }, Mark { status: :absent, .. }) => entry.merged.status is :absent
    (Mark { status: :excused, .. }, Mark { status: :absent, .. }) => entry.merged.status is :excused
    (
      Mark { status: :late, arrival: some(first) },
      Mark { status: :late, arrival: some(second) },
    ) => {
      entry.merged.status is :late
        and entry.merged.arrival == min(first, second)
        and entry.late_minutes() == min(first, second) - start
    }
    (Mark { status: :late, .. }, Mark { status: :excused, .. }) => entry.merged.status is :late
    else => true
  }
}

// It makes no difference which file is which, or how their rows are ordered, numbered or repeated.
// An upload replaces each system's own record, so if only one file has a student-period, any
// earlier record of it has to have been swapped too.
pub fn files_can_be_swapped(
  edit state: State,
  edit other: State,
  rows: [Row],
  swapped: [Row],
) -> ProofOnly<Bool> {
  proved require identical(state.schedules, other.schedules)
  proved require has_swapped_rows(swapped, rows) and has_swapped_rows(rows, swapped)
  claim result

  var is_accepted = true, is_other_accepted = true
  _ = apply(edit state, rows) catch _ { is_accepted = false }
  _ = apply(edit other, swapped) catch _ { is_other_accepted = false }
  prove every row in rows {
    if is_accepted
        and (are_swapped((old state).register.row(row.slot), (old other).register.row(row.slot))
          or is_in_both_files(row.slot, rows)) {
      are_swapped(state.register.row(row.slot), other.register.row(row.slot))
    }
  } by {
    swapped_entry_is_stored(
      state.register.row(row.slot),
      (old state).register.row(row.slot),
      rows,
      other.register.row(row.slot),
      (old other).register.row(row.slot),
      swapped,
      row.slot,
    )
  }

  proof_only(
    is_accepted == is_other_accepted and every slot: Slot {
      were_swapped = are_swapped((old state).register.row(slot), (old other).register.row(slot))
      if were_swapped or (is_accepted and is_in_both_files(slot, rows)) {
        are_swapped(state.register.row(slot), other.register.row(slot))
      }
    },
  )
}

spec fn has_swapped_rows(swapped: [Row], rows: [Row]) -> Bool {
  every row in rows {
    any twin in swapped {
      twin.slot == row.slot and twin.mark == row.mark and twin.source != row.source
    }
  }
}

spec fn is_in_both_files(slot: Slot, rows: [Row]) -> Bool {
  not marks_in(rows, slot, :class_register).is_empty()
    and not marks_in(rows, slot, :front_desk).is_empty()
}

// The systems' marks have changed places, and their merge is the same.
spec fn are_swapped(a: Entry?, b: Entry?) -> Bool {
  if a is none and b is none { return true }
  a is some(first)
    and b is some(second)
    and first.class_register == second.front_desk
    and first.front_desk == second.class_register
    and first.start == second.start
    and first.merged == second.merged
    and first.is_conflict() == second.is_conflict()
}
