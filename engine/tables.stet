// What a description is compiled to. Both the direct answers and the script come from these tables.
import ./description { Choice, Paths }

pub data Tables {
  states: List<State>,
  options: List<OptionRow>,
  values: List<ValueRow>,
  start: Size,
}

// A place in a command line.
pub data State {
  // What to suggest for an argument here, as a position in `values`.
  value: Size,
  // The state after that argument. It's none if the argument repeats, and the state stays the same.
  next: Size?,
  // What may come here besides an argument. It's none once options have ended.
  menu: Menu?,
}

// `options` are positions in the table of options.
pub data Menu { options: List<Size>, subcommands: List<Subcommand>, after_marker: Size }

// One name of a subcommand, and the state that it leads to.
pub data Subcommand { word: Text, description: Text, target: Size }

// One name of an option.
pub data OptionRow {
  word: Text,
  description: Text,
  // What to suggest for its value, as a position in `values`. It's none if it doesn't take one.
  value: Size?,
  // Whether it consumes the next word when no value is attached.
  needs_value: Bool,
  is_required: Bool,
  // What's remembered once the option has been given. All of an option's names share a mark.
  mark: Size,
  // The marks of the options after which this one isn't suggested.
  hidden_by: List<Size>,
}

// A Value, with the options that its source names looked up.
pub data ValueRow { choices: List<Choice> = [], paths: Paths? = none, source: SourceRow? = none }

pub data SourceRow { program: Text, arguments: List<ArgumentRow>, time_limit: Duration }

pub data ArgumentRow { origin: OriginRow, flag: Text? }

// `option` holds the option's mark.
pub type OriginRow = fixed(Text) | option(Size) | argument(Size) | typed

// The first value suggests nothing.
pub const no_value = 0

// The first state suggests nothing, and no word leaves it. A line ends up there when it has a word
// that the description doesn't allow.
pub const dead_end = 0

// Whether the states begin with the dead end, and each has sound links to those before it.
pub spec fn are_sound(states: [State]) -> Bool {
  states.size > 0
    and states[0].menu is none
    and every id, state in states { has_sound_links(state, states, id) }
}

// Whether a state only leads to the first `count` states, options never come back once they've
// ended, and an argument only ends them at the dead end.
pub spec fn has_sound_links(state: State, states: [State], count: Int) -> Bool {
  (if state.next is some(next) { next < count })
    and if state.menu is some(menu) {
      menu.after_marker < count
        and has_ended(states, menu.after_marker)
        and (if state.next is some(next) { next == dead_end or not has_ended(states, next) })
        and every subcommand in menu.subcommands { subcommand.target < count }
    } else {
      if state.next is some(next) { has_ended(states, next) }
    }
}

pub spec fn has_ended(states: [State], id: Int) -> Bool {
  0 <= id < states.size and states[id].menu is none
}

// Returns the item's position in the set, after adding it if it's new.
pub fn intern<T: Key + Copy + Owned>(edit items: Set<T>, item: T) -> Size {
  claim result < items.size and items.keys()[result] == item
  claim items.keys() == old items.keys() or items.keys() == old items.keys() + [item]

  if items.position(item) is some(position) { return position }
  items.add(item)
  items.size - 1
}
