// Moves the records that an earlier release saved under ids with spaces at their ends. Uploads and
// rulings trim an id, so they can't reach those.
import server/rules
import server/store
import ./clock { Minute }
import ./entry { Entry }
import ./state { database, Slot, State, trimmed_slot }

// A move edits two rows, and the store suits changes of up to 10,000.
const batch_size = 5_000

// Each batch is one change, so the next start goes on from wherever a crash stopped this.
pub fn move_all() {
  loop {
    homes = store.read_state(database.state(), state => next_homes(state, batch_size))
    if homes.is_empty() { return }
    database.change(rules.no_caller(), (state, _) => move_batch(edit state, homes))
  }
}

// The first slots that records are waiting to move to.
fn next_homes(state: State, limit: Int) -> List<Slot> {
  state.register.all_by(it => it.untrimmed).limit(limit).keys().filter_map(trimmed_slot)
}

// Whether each student-period still has a record, where it was or under its trimmed id.
spec fn loses_none(state: State, before: State) -> Bool {
  every slot: Slot {
    if before.register.row(slot) is not none and state.register.row(slot) is none {
      trimmed_slot(slot) is some(home)
        and trimmed_slot(home) is none
        and state.register.row(home) is not none
    }
  }
}

// Whether each slot is as it was, unless its record has left for its trimmed id, or one has come.
spec fn changes_no_other(state: State, before: State) -> Bool {
  every slot: Slot {
    identical(state.register.row(slot), before.register.row(slot))
      or (trimmed_slot(slot) is not none and state.register.row(slot) is none)
      or any from: Slot {
        trimmed_slot(from) == slot and before.register.row(from) is not none
      }
  }
}

fn move_batch(edit state: State, homes: [Slot]) {
  claim loses_none(state, old state) and changes_no_other(state, old state)
  claim identical(state.schedules, (old state).schedules)
  claim if (old state).is_valid() { state.is_valid() }

  for home in homes {
    // Each move keeps the claims true. That needs the second fact: no move fills an untrimmed id.
    invariant loses_none(state, old state) and changes_no_other(state, old state)
    invariant every slot: Slot {
      if trimmed_slot(slot) is not none and state.register.row(slot) is not none {
        (old state).register.row(slot) is not none
      }
    }

    move_to(edit state, home)
  }
}

// All the records that belong here move at once. If one came later, it would lose to the others
// from its system, and not be merged with them.
fn move_to(edit state: State, home: Slot) {
  require trimmed_slot(home) is none
  claim identical(state.schedules, (old state).schedules)
  claim every slot: Slot {
    slot == home
      or identical(state.register.row(slot), (old state).register.row(slot))
      or (trimmed_slot(slot) == home
        and state.register.row(slot) is none
        and state.register.row(home) is not none)
  }

  claim identical(state.register.row(home), (old state).register.row(home))
    or (state.register.row(home) is some(entry) and has_waiting(old state, home, entry.start))

  var gathered: Entry? = none
  for slot in state.register.all_with_key(it => it.untrimmed, home).keys() {
    invariant if gathered is some(entry) { has_waiting(old state, home, entry.start) }
    invariant every other: Slot {
      identical(state.register.row(other), (old state).register.row(other))
        or (trimmed_slot(other) == home
          and state.register.row(other) is none
          and gathered is not none)
    }

    if trimmed_slot(slot) != home { panic("the index has only records that belong here") }
    entry = state.register.get(slot) else panic("the index has only records that exist")
    gathered = gathered?.combined_with(entry) else entry
    state.register.remove(slot)
  }

  moved = gathered else return
  state.register.put(home, state.register.get(home)?.filled_in_by_moved(moved) else moved)
}

// Whether a record of a period with this start belongs in this slot, but is under an untrimmed id.
spec fn has_waiting(state: State, home: Slot, start: Minute) -> Bool {
  any slot: Slot {
    trimmed_slot(slot) == home and state.register.row(slot)?.start == start
  }
}
