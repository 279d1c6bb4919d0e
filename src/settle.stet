// Puts the office's rulings on the stored records, and takes them off.
import error
import ./entry { Entry, Objection }
import ./ruling { Ruling }
import ./state { PeriodName, Slot, State }

pub data Refused { period: PeriodName, objection: Objection }

// Gives each of these records the ruling, in place of any earlier one, and returns them.
pub fn rule(edit state: State, slots: [Slot], ruling: Ruling) -> List<(Slot, Entry)> {
  records = slots.map(slot => (slot, stored(state, slot)))
  for (slot, entry) in records {
    if entry.objection_to(ruling.mark) is some(objection) {
      fail Refused { period: slot.2, objection }
    }
  }

  ruled = records.map(((slot, entry)) => (slot, entry.with_ruling(ruling)))
  for (slot, entry) in ruled { state.register.put(slot, entry) }
  ruled
}

pub fn withdraw(edit state: State, slots: [Slot]) {
  records = slots.map(slot => (slot, stored(state, slot)))
  if records.any(((_, entry)) => entry.ruling is none) {
    fail error.not_found("one of those periods has no ruling")
  }

  for (slot, entry) in records { state.register.put(slot, entry.without_ruling()) }
}

fn stored(state: State, slot: Slot) -> Entry {
  state.register.get(slot) else fail error.not_found("one of those periods has no record")
}
