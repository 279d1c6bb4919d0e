// Rules about whole uploads. Nothing calls these functions, and each is proved to return true.
part of upload

// SPEC.md's rules in its own words, for a student-period that has one row in each file. They hold
// whatever the register had before.
pub fn two_rows_follow_the_spec(edit state: State, rows: [Row], a: Row, b: Row) -> ProofOnly<Bool> {
  proved require rows.has(a) and rows.has(b) and a.slot == b.slot and a.source != b.source
  proved require every row in rows {
    if row.slot == a.slot { row == a or row == b }
  }

  claim result

  _ = apply(edit state, rows) catch _ { return proof_only(true) }
  prove fits_schedule(a, state) and fits_schedule(b, state)
  proof two_rows_are_merged(
    state.register.row(a.slot),
    (old state).register.row(a.slot),
    rows,
    a,
    b,
  )
  proof_only(
    state.register.row(a.slot) is some(entry)
      and state.start_in_force(a.slot) is some(start)
      and follows_the_spec(entry, a.mark, b.mark, start),
  )
}

spec fn follows_the_spec(entry: Entry, a: Mark, b: Mark, start: Minute) -> Bool {
  match (a, b) {
    (Mark { status: :absent, .. }, Mark { status: :absent, .. }) => entry.merged.status is :absent
    (Mark { status: :excused, .. }, Mark { status: :absent, .. }) => entry.merged.status is :excused
    (
      Mark { status: :late, arrival: some(first) },
      Mark { status: :late, arrival: some(second) },
    ) => {
      entry.merged.status is :late
        and entry.merged.arrival == min(first, second)
        and entry.late_minutes() == min(first, second) - start
    }
    else => true
  }
}
