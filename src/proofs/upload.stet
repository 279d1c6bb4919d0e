// Lemmas for the claims in upload.stet.
part of upload

spec fn holds_rows(entry: Entry, rows: [Row], slot: Slot) -> Bool {
  opaque

  entry.is_made_from(marks_in(rows, slot, :class_register), marks_in(rows, slot, :front_desk))
    and every source: Source {
      has_excuse_from(entry, source) == has_status(marks_in(rows, slot, source), :excused)
    }
}

proof fn one_more_row(rows: [Row], row: Row, slot: Slot, source: Source) {
  claim marks_in(rows + [row], slot, source)
    == marks_in(rows, slot, source)
      + if row.slot == slot and row.source == source { [row.mark] } else { [] }
}

proof fn other_row_is_ignored(entry: Entry, rows: [Row], row: Row, slot: Slot) {
  require holds_rows(entry, rows, slot), row.slot != slot
  claim holds_rows(entry, rows + [row], slot)
}

proof fn row_is_added(before: Entry?, single: Entry, after: Entry, rows: [Row], row: Row) {
  require row.mark.fits(single.start), single == Entry.of(row.source, row.mark, single.start)
  require match before {
    some(entry) => holds_rows(entry, rows, row.slot)
      and entry.start == single.start
      and after == entry.combined_with(single)
    none => after == single and every earlier in rows { earlier.slot != row.slot }
  }

  claim holds_rows(after, rows + [row], row.slot)

  one_more_row(rows, row, row.slot, :class_register)
  one_more_row(rows, row, row.slot, :front_desk)
  mark.one_mark_is_its_own_merge(row.mark, single.start)
  register_marks = marks_in(rows, row.slot, :class_register)
  desk_marks = marks_in(rows, row.slot, :front_desk)
  if before is some(entry) {
    if mark_from(entry, row.source) is some(kept) {
      mark.merges_combine(
        kept,
        marks_in(rows, row.slot, row.source),
        row.mark.without_placeholder(single.start),
        [row.mark],
        single.start,
      )
    }
  } else {
    prove register_marks.is_empty() and desk_marks.is_empty()
  }
}

proof fn upload_is_recorded(
  stored: Entry?,
  before: Entry?,
  uploaded: Entry,
  rows: [Row],
  slot: Slot,
) {
  require holds_rows(uploaded, rows, slot), is_update_of(stored, before, uploaded)
  claim is_recorded(stored, before, rows, slot), has_a_given_status(stored, before, rows, slot)
  claim knows_excuses(stored, before, rows, slot)

  entry = stored else return
  marks_are_the_rows(rows, slot, :class_register)
  marks_are_the_rows(rows, slot, :front_desk)
  entry.merges_both_systems(
    marks_that_count(before, rows, slot, :class_register),
    marks_that_count(before, rows, slot, :front_desk),
  )
}

proof fn marks_are_the_rows(rows: [Row], slot: Slot, source: Source) {
  claim every row in rows {
    if row.slot == slot and row.source == source { marks_in(rows, slot, source).has(row.mark) }
  }

  claim every given in marks_in(rows, slot, source) {
    any row in rows {
      row.slot == slot and row.source == source and row.mark == given
    }
  }
}

proof fn row_is_honored(stored: Entry?, before: Entry?, rows: [Row], row: Row) {
  require is_recorded(stored, before, rows, row.slot), rows.has(row)
  require knows_excuses(stored, before, rows, row.slot)
  claim stored is some(entry) and honors(entry.merged, row.mark, entry.start)
  claim if row.mark.status is :excused { cannot_be_absent(stored) }

  marks_are_the_rows(rows, row.slot, row.source)
}

proof fn two_rows_are_merged(stored: Entry?, before: Entry?, rows: [Row], a: Row, b: Row) {
  require is_recorded(stored, before, rows, a.slot)
  require rows.has(a), rows.has(b), a.slot == b.slot, a.source != b.source
  require every row in rows {
    if row.slot == a.slot { row == a or row == b }
  }

  require stored is some(entry) and a.mark.fits(entry.start) and b.mark.fits(entry.start)
  claim stored is some(entry)
    and mark_from(entry, a.source) == a.mark.without_placeholder(entry.start)
    and mark_from(entry, b.source) == b.mark.without_placeholder(entry.start)

  entry = stored else return
  prove every given in marks_in(rows, a.slot, a.source) { given == a.mark }
  prove every given in marks_in(rows, a.slot, b.source) { given == b.mark }
  prove is_merge_of(mark_from(stored, a.source), marks_in(rows, a.slot, a.source), entry.start)
  prove is_merge_of(mark_from(stored, b.source), marks_in(rows, a.slot, b.source), entry.start)
}

proof fn marks_are_swapped(
  rows: [Row],
  swapped: [Row],
  slot: Slot,
  source: Source,
  opposite: Source,
) {
  require has_swapped_rows(swapped, rows), source != opposite
  claim every given in marks_in(rows, slot, source) { marks_in(swapped, slot, opposite).has(given) }

  marks_are_the_rows(rows, slot, source)
}

proof fn swapped_mark_is_stored(
  stored: Entry,
  before: Entry?,
  rows: [Row],
  other: Entry,
  other_before: Entry?,
  swapped: [Row],
  slot: Slot,
  source: Source,
  opposite: Source,
) {
  require has_swapped_rows(swapped, rows), has_swapped_rows(rows, swapped), source != opposite
  require is_recorded(stored, before, rows, slot), is_recorded(other, other_before, swapped, slot)
  require stored.start == other.start
  require are_swapped(before, other_before) or is_in_both_files(slot, rows)
  claim mark_from(stored, source) == mark_from(other, opposite)

  marks_are_swapped(rows, swapped, slot, source, opposite)
  marks_are_swapped(swapped, rows, slot, opposite, source)
  mark.same_marks_merge_alike(
    mark_from(stored, source),
    marks_that_count(before, rows, slot, source),
    mark_from(other, opposite),
    marks_that_count(other_before, swapped, slot, opposite),
    stored.start,
  )
}

proof fn swapped_entry_is_stored(
  stored: Entry?,
  before: Entry?,
  rows: [Row],
  other: Entry?,
  other_before: Entry?,
  swapped: [Row],
  slot: Slot,
) {
  require has_swapped_rows(swapped, rows), has_swapped_rows(rows, swapped)
  require is_recorded(stored, before, rows, slot), is_recorded(other, other_before, swapped, slot)
  require stored?.start == other?.start
  require are_swapped(before, other_before) or is_in_both_files(slot, rows)
  claim are_swapped(stored, other)

  if stored is some(a) and other is some(b) {
    swapped_mark_is_stored(
      a, before, rows, b, other_before, swapped, slot, :class_register, :front_desk,
    )
    swapped_mark_is_stored(
      a, before, rows, b, other_before, swapped, slot, :front_desk, :class_register,
    )
  }
}
