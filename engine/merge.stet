// Merges equivalent states. Two states are equivalent if they have the same options, subcommands
// and value, and each word leads from both to equivalent states.
import ./tables { Menu, State, Subcommand, Tables, intern }

// A state only refers to earlier ones, which have been merged by the time it's reached. So one pass
// finds every equivalence, by looking for an equal state among those that were kept.
pub fn merge(tables: Tables) -> Tables {
  var kept = Set<State>(), new_ids = List<Size>()
  for state in tables.states { new_ids.push(keep(edit kept, renumbered(state, new_ids))) }
  Tables { ..tables, states: kept.keys(), start: new_ids[tables.start] }
}

// Returns the position of an equivalent state, after adding this one if there's none.
fn keep(edit kept: Set<State>, state: State) -> Size {
  // An argument that's followed by any number of the same is just any number of them.
  if state.next is some(next) and kept.key_at(next) == (State { ..state, next: none }) {
    return next
  }

  intern(edit kept, state)
}

fn renumbered(state: State, new_ids: [Size]) -> State {
  State {
    value: state.value,
    next: state.next.map(next => new_ids[next]),
    menu: state.menu.map(menu => Menu {
      options: menu.options,
      subcommands: menu.subcommands.map(each => Subcommand {
        ..each,
        target: new_ids[each.target],
      }),
      after_marker: new_ids[menu.after_marker],
    }),
  }
}
