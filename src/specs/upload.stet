// The terms that the claims in upload.stet are written in. Each is worked out apart from the code
// that it checks, even where the two look alike.
part of upload

// Whether a merged mark takes a row into account: the student isn't absent if the row
// says otherwise, and hasn't arrived later than the row says.
spec fn honors(kept: Mark?, given: Mark, start: Minute) -> Bool {
  kept is some(mark)
    and (given.status is :absent or mark.status is not :absent)
    and (if arrival_in(given, start) is some(time) {
      mark.arrival is some(earliest) and earliest <= time
    })
}

spec fn cannot_be_absent(stored: Entry?) -> Bool {
  stored is some(entry)
    and entry.reported().status is not :absent
    and entry.objection_to(Mark { status: :absent }) is not none
}

spec fn mark_from(entry: Entry?, source: Source) -> Mark? {
  match source {
    :class_register => (try entry).class_register
    :front_desk => (try entry).front_desk
  }
}

// What one system's file says about a student-period.
spec fn marks_in(rows: [Row], slot: Slot, source: Source) -> [Mark] {
  rows.filter(row => row.slot == slot and row.source == source).map(row => row.mark)
}

// A system's rows in this upload, or if it has none, what it had said before.
spec fn marks_that_count(before: Entry?, rows: [Row], slot: Slot, source: Source) -> [Mark] {
  sent = marks_in(rows, slot, source)
  if sent.is_empty() and mark_from(before, source) is some(kept) { [kept] } else { sent }
}

// Whether a student-period's entry is just what the precedence makes of the marks that count.
spec fn is_recorded(stored: Entry?, before: Entry?, rows: [Row], slot: Slot) -> Bool {
  opaque

  register_marks = marks_that_count(before, rows, slot, :class_register)
  desk_marks = marks_that_count(before, rows, slot, :front_desk)
  stored is some(entry)
    and entry.is_made_from(register_marks, desk_marks)
    and is_merge_of(entry.merged, register_marks + desk_marks, entry.start)
}

// Whether the merged status is one that a row gives, or that a system without one had given before.
spec fn has_a_given_status(stored: Entry?, before: Entry?, rows: [Row], slot: Slot) -> Bool {
  opaque

  status = stored?.merged.status else return false
  (any row in rows { row.slot == slot and row.mark.status == status }) or any source: Source {
    marks_in(rows, slot, source).is_empty() and mark_from(before, source)?.status == status
  }
}

spec fn has_excuse_from(stored: Entry?, source: Source) -> Bool {
  entry = stored else return false
  mark_from(entry, source)?.status == :excused or match source {
    :class_register => entry.outranked.class_register
    :front_desk => entry.outranked.front_desk
  }
}

// Whether the record knows of an excuse from each system just if that system's rows have one. If it
// sent none, what was known before stays.
spec fn knows_excuses(stored: Entry?, before: Entry?, rows: [Row], slot: Slot) -> Bool {
  opaque

  every source: Source {
    sent = marks_in(rows, slot, source)
    has_excuse_from(stored, source)
      == if sent.is_empty() { has_excuse_from(before, source) } else { has_status(sent, :excused) }
  }
}

// Whether a system's status or arrival has changed, or it has its first. A placeholder isn't an
// arrival.
spec fn has_news(entry: Entry, before: Entry, source: Source) -> Bool {
  now = mark_from(entry, source) else return false
  was = mark_from(before, source) else return true
  now.status != was.status or now.arrival != arrival_in(was, before.start)
}

// Whether a record has the ruling that it had before, if any, and that has lapsed just if it
// should.
spec fn keeps_ruling(stored: Entry?, before: Entry?) -> Bool {
  opaque

  entry = stored else return false
  was = before else return entry.ruling is none
  ruling = was.ruling else return entry.ruling is none
  is_overtaken = (has_news(entry, was, :class_register) or has_news(entry, was, :front_desk))
    and entry.merged != ruling.mark
  is_excused = ruling.mark.status is :absent
    and any source: Source { has_excuse_from(entry, source) }
  entry.ruling == Ruling { ..ruling, is_lapsed: ruling.is_lapsed or is_overtaken or is_excused }
}

spec fn has_just_lapsed(stored: Entry?, before: Entry?) -> Bool {
  before?.ruling?.is_lapsed == false and stored?.ruling?.is_lapsed == true
}

// Whether these are just the records whose rulings stood before and have now lapsed, once each and
// in order.
spec fn lists_lapses(slots: [Slot], state: State, before: State) -> Bool {
  slots.is_sorted() and every slot: Slot {
    is_new = has_just_lapsed(state.register.row(slot), before.register.row(slot))
    slots.count_of(slot) == if is_new { 1 } else { 0 }
  }
}

spec fn fits_schedule(row: Row, state: State) -> Bool {
  state.start_in_force(row.slot) is some(start)
    and (if row.mark is Mark { status: :late, arrival: some(time) } { start <= time })
}

spec fn newest_mark(before: Entry?, uploaded: Entry, source: Source) -> Mark? {
  if before is none { return mark_from(uploaded, source) }
  (mark_from(uploaded, source) else mark_from(before, source))?.without_placeholder(uploaded.start)
}

// Whether the stored entry is what an uploaded one makes of the entry from before. A new record is
// stored just as it was uploaded, so it's only without a ruling if the uploaded entry is. Those
// that `entries_of` makes never have one, so for `apply` the last condition always counts.
spec fn is_update_of(stored: Entry?, before: Entry?, uploaded: Entry) -> Bool {
  stored is some(entry)
    and entry.start == uploaded.start
    and (before is none or before?.start == entry.start)
    and entry.class_register == newest_mark(before, uploaded, :class_register)
    and entry.front_desk == newest_mark(before, uploaded, :front_desk)
    and (every source: Source {
      newest = if mark_from(uploaded, source) is none { before } else { uploaded }
      has_excuse_from(entry, source) == has_excuse_from(newest, source)
    })
    and (if uploaded.ruling is none { keeps_ruling(stored, before) })
}
