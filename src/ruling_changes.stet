// Puts the office's rulings on the stored records, and takes them off.
import error
import ./entry { Entry, Objection, OutrankedExcuses }
import ./mark { Mark }
import ./ruling { Ruling }
import ./state { PeriodName, Slot, State }

pub data RulingRefused { period: PeriodName, objection: Objection }

// The rulings that the office may make. It mustn't use `objection_to`, which it checks.
spec fn may_rule(stored: Entry?, mark: Mark) -> Bool {
  entry = stored else return false
  statuses = (entry.class_register?.status, entry.front_desk?.status)
  statuses is not (some(:late), some(:late)) and match mark {
    Mark { status: :absent, .. } => statuses is not ((some(:excused), _) | (_, some(:excused)))
      and entry.outranked == OutrankedExcuses {}
    Mark { status: :late, arrival: some(time) } => entry.start <= time
    else => true
  }
}

// Whether the record has this ruling, or none, and is otherwise as it was.
spec fn has_ruling(stored: Entry?, before: Entry?, ruling: Ruling?) -> Bool {
  stored is some(entry)
    and before is some(was)
    and entry.ruling == ruling
    and entry.start == was.start
    and entry.class_register == was.class_register
    and entry.front_desk == was.front_desk
    and entry.outranked == was.outranked
}

// Gives each of these records the ruling, in place of any earlier one, and returns them.
pub fn rule(edit state: State, slots: [Slot], ruling: Ruling) -> List<(Slot, Entry)> {
  claim succeeds == every slot in slots { may_rule((old state).register.row(slot), ruling.mark) }
  claim identical(state.schedules, (old state).schedules)
  claim every slot: Slot {
    if succeeds and slots.has(slot) {
      has_ruling(state.register.row(slot), (old state).register.row(slot), ruling)
    } else {
      identical(state.register.row(slot), (old state).register.row(slot))
    }
  }

  for slot in slots {
    if not state.register.has(slot) { fail error.not_found("one of those periods has no record") }
  }

  for slot in slots {
    if stored(state, slot).objection_to(ruling.mark) is some(objection) {
      fail RulingRefused { period: slot.2, objection }
    }
  }

  set_rulings(edit state, slots, ruling)
  slots.map(slot => (slot, stored(state, slot)))
}

pub fn withdraw(edit state: State, slots: [Slot]) {
  claim succeeds == every slot in slots { (old state).register.row(slot)?.ruling is not none }
  claim identical(state.schedules, (old state).schedules)
  claim every slot: Slot {
    if succeeds and slots.has(slot) {
      has_ruling(state.register.row(slot), (old state).register.row(slot), none)
    } else {
      identical(state.register.row(slot), (old state).register.row(slot))
    }
  }

  for slot in slots {
    if state.register.get(slot)?.ruling is none {
      fail error.not_found("one of those periods has no ruling")
    }
  }

  set_rulings(edit state, slots, none)
}

fn set_rulings(edit state: State, slots: [Slot], ruling: Ruling?) {
  claim identical(state.schedules, (old state).schedules)
  claim every slot: Slot {
    if slots.has(slot) {
      has_ruling(state.register.row(slot), (old state).register.row(slot), ruling)
    } else {
      identical(state.register.row(slot), (old state).register.row(slot))
    }
  }

  for slot in slots {
    state.register.put(slot, stored(state, slot).with_ruling(ruling))
  }
}

fn stored(state: State, slot: Slot) -> Entry {
  state.register.get(slot) else panic("a missing record was refused")
}
