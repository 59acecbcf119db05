// Merges equivalent states. Two states are equivalent if they have the same options, subcommands
// and value, and each word leads from both to equivalent states.

part proofs/merge

import ./answer { Answer, answer, targets_are_ignored }
import ./spec/offers { is_offer }
import ./spec/walk { Position, after_word, reached }
import ./tables { Menu, State, Subcommand, Tables, are_sound, dead_end, intern }

// A state only refers to earlier ones, which have been merged by the time it's reached. So one pass
// finds every equivalence, by looking for an equal state among those that were kept.
pub fn merge(tables: Tables) -> Tables {
  proved require are_sound(tables.states)
  claim are_sound(result.states)

  // Every request gets the very same answer, with its order and its descriptions.
  claim every words: List<Text> {
    every partial: Text {
      if answer(tables, words, partial) returns before
          and answer(result, words, partial) returns after {
        before == after
      }
    }
  }

  claim offer_the_same(tables, result)

  (states, new_ids) = merge_states(tables.states)
  merged = Tables { ..tables, states, start: new_ids[tables.start] }
  prove every words: List<Text> {
    every partial: Text {
      if answer(tables, words, partial) returns before
          and answer(merged, words, partial) returns after {
        before == after
      }
    }
  } by {
    answers_are_kept(tables, merged, new_ids, words, partial)
  }

  proof offers_are_kept(tables, merged, new_ids)
  merged
}

// Returns the states that are kept, and the new id of each old state.
fn merge_states(states: [State]) -> (List<State>, List<Size>) {
  proved require are_sound(states)
  claim are_sound(result.0) and result.1.size == states.size and result.1[dead_end] == dead_end
  claim every id in 0..states.size { is_kept(states[id], id, result.0, result.1) }

  var kept = Set<State>(), new_ids = List<Size>()
  for at, state in states {
    invariant new_ids.size == at
    invariant if at == 0 { kept.size == 0 } else { are_sound(kept.keys()) and new_ids[0] == 0 }
    invariant every id in 0..at { is_kept(states[id], id, kept.keys(), new_ids) }

    new_ids.push(keep(edit kept, renumbered(state, new_ids)))
  }

  (kept.keys(), new_ids)
}

// Returns the position of an equivalent state, after adding this one if there's none.
fn keep(edit kept: Set<State>, state: State) -> Size {
  // An argument that's followed by any number of the same is just any number of them.
  if state.next is some(next) and kept.key_at(next) == (State { ..state, next: none }) {
    return next
  }

  intern(edit kept, state)
}

fn renumbered(state: State, new_ids: [Size]) -> State {
  State {
    value: state.value,
    next: state.next.map(next => new_ids[next]),
    menu: state.menu.map(menu => Menu {
      options: menu.options,
      subcommands: menu.subcommands.map(each => Subcommand {
        ..each,
        target: new_ids[each.target],
      }),
      after_marker: new_ids[menu.after_marker],
    }),
  }
}

pub spec fn offer_the_same(a: Tables, b: Tables) -> Bool {
  every words: List<Text> {
    every partial: Text {
      every found: Answer {
        is_offer(found, a, reached(a, words), partial.bytes)
          == is_offer(found, b, reached(b, words), partial.bytes)
      }
    }
  }
}

// Whether the state that stands for an old one offers the same things, and each word leads from it
// to the state that stands for the old target.
spec fn is_kept(state: State, id: Int, kept: [State], new_ids: [Size]) -> Bool {
  new_id = new_ids.get(id) else return false
  image = kept.get(new_id) else return false
  image.value == state.value
    and new_ids.get(state.next else id) == some(image.next else new_id)
    and match (state.menu, image.menu) {
      (none, none) => true
      (some(menu), some(new_menu)) => is_same_menu(menu, new_menu, new_ids)
      else => false
    }
}

spec fn is_same_menu(menu: Menu, new_menu: Menu, new_ids: [Size]) -> Bool {
  new_menu.options == menu.options
    and new_ids.get(menu.after_marker) == some(new_menu.after_marker)
    and new_menu.subcommands.size == menu.subcommands.size
    and every at, subcommand in menu.subcommands {
      new_menu.subcommands[at].word == subcommand.word
        and new_menu.subcommands[at].description == subcommand.description
        and new_ids.get(subcommand.target) == some(new_menu.subcommands[at].target)
    }
}
