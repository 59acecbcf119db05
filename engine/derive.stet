// Derives the states that a partly typed command can be in.

part resolve

import ./description { Choice, Command, Option, Paths, Value }
import ./proofs/rows {
  are_counted, are_grouped, are_local, with_groups, are_own_rows, are_rows_for, passed_down,
  group_is_added, groups_are_added_in_turn, inherited_rows_are_kept, is_named_in, option_is_added,
  order_is_ignored, rows_outlast_values, with_option,
}
import ./spec/labels { has_choice, holds_value }
import ./spec/meaning { Scope, are_same_paths, no_scope, scope_of }
import ./spec/valid { has_clear_names, is_valid }
import ./tables {
  Menu, OptionRow, State, Subcommand, Tables, are_sound, dead_end, has_ended, has_sound_links,
  intern, no_value,
}
import ./validate { printable }

// Rows are sorted and stored once, so that two states that differ only in the order in which the
// author listed things are equal.
type Builder {
  states: List<State>,
  options: Set<OptionRow>,
  values: Set<Value>,
  // A mark stands for a name, and for which option of that name it is on the way down from the
  // program. So the options of one line never share a mark, and like options of sibling commands
  // do, which lets their states be merged.
  marks: Set<(Text, Int)>,
}
  claim are_sound(@states)

// What a command gets from those above it. `declared` counts their options by name, including those
// that it doesn't inherit.
type Inheritance {
  rows: List<OptionRow>,
  declared: Map<Text, Int>,
  // The scope of the command above, and the mark of each option in it.
  scope: ProofOnly<Scope>,
  marks: ProofOnly<List<Size>>,
}

spec fn Builder.can_pass_down(self, inheritance: Inheritance) -> Bool {
  are_rows_for(inheritance.rows, @values.keys(), passed_down(inheritance.scope), inheritance.marks)
    and are_counted(inheritance.marks, @marks.keys(), inheritance.declared)
}

// Whether rows have only been added since, so that every position still means the same.
spec fn Builder.extends(self, earlier: Builder) -> Bool {
  earlier.states.size <= @states.size
    and earlier.options.keys().is_prefix_of(@options.keys())
    and earlier.values.keys().is_prefix_of(@values.keys())
    and earlier.marks.keys().is_prefix_of(@marks.keys())
}

pub fn derive(program: Command) -> Tables {
  proved require is_valid(program, no_scope())
  claim are_sound(result.states)

  var builder = Builder {
    states: [State { value: no_value, next: none, menu: none }],
    options: Set(),
    values: Set.of([Value {}]),
    marks: Set(),
  }

  nothing = Inheritance {
    rows: [],
    declared: Map(),
    scope: proof_only(no_scope()),
    marks: proof_only([]),
  }

  start = builder.add_command(program, nothing)
  Tables {
    states: builder.states,
    options: builder.options.keys(),
    values: builder.values.keys(),
    start,
  }
}

// Adds the states of a command and its subcommands, and returns the one just after its name.
fn Builder.add_command(edit self, command: Command, outer: Inheritance) -> Size {
  proved require is_valid(command, outer.scope), @can_pass_down(outer)
  claim result < @states.size and @extends(old self)

  (rows, inner) = @resolve_options(command, outer)
  spec resolved = self
  options = rows.map(row => intern(edit @options, row))

  var subcommands = List<Subcommand>()
  for subcommand in command.subcommands {
    invariant every each in subcommands { each.target < @states.size }
    invariant @extends(resolved)

    proof rows_outlast_values(
      inner.rows,
      resolved.values.keys(),
      @values.keys(),
      passed_down(inner.scope),
      inner.marks,
    )
    target = @add_command(subcommand, inner)
    description = printable(subcommand.description)
    for word in subcommand.names() { subcommands.push(Subcommand { word, description, target }) }
  }

  subcommands.sort_by(subcommand => subcommand.word[..])
  @add_places(command, options, subcommands)
}

// Adds two states for each of a command's arguments, one before the marker and one after it, and
// returns the first. It works from the last argument back, as a state has to follow its targets.
fn Builder.add_places(
  edit self,
  command: Command,
  options: List<Size>,
  take subcommands: List<Subcommand>,
) -> Size {
  proved require every each in subcommands { each.target < @states.size }
  claim result < @states.size and @extends(old self)

  var value: Size = no_value, next: Size? = dead_end, after_marker: Size = dead_end
  if command.rest is some(rest) {
    value = @add_value(rest)
    next = none
    after_marker = @add_state(State { value, next, menu: none })
  }

  for argument in reverse command.arguments {
    next = @add_state(State { value, next, menu: Menu { options, subcommands: [], after_marker } })
    value = @add_value(argument)
    after_marker = @add_state(State { value, next: after_marker, menu: none })
  }

  // No subcommand can follow an argument, so even one that repeats has to leave the first state.
  if next is none and not subcommands.is_empty() {
    next = @add_state(State { value, next, menu: Menu { options, subcommands: [], after_marker } })
  }

  @add_state(State { value, next, menu: Menu { options, subcommands, after_marker } })
}

fn Builder.add_state(edit self, take state: State) -> Size {
  proved require has_sound_links(state, @states, @states.size)
  claim result == old @states.size and @states == old @states + [old state]

  @states.push(state)
  @states.size - 1
}

fn Builder.add_value(edit self, value: Value) -> Size {
  claim holds_value(@values.keys(), result, value) and @extends(old self)

  intern(edit @values, Value {
    choices: tidy_choices(value.choices),
    paths: tidy_paths(value.paths),
  })
}

fn tidy_choices(choices: [Choice]) -> List<Choice> {
  claim every word: Text {
    result.any(choice => choice.word == word) == choices.any(choice => choice.word == word)
  }

  var tidy = choices.map(choice => {
    Choice { word: choice.word, description: printable(choice.description) }
  })

  tidy.sort_by(choice => choice.word[..])
  tidy.dedup_by(choice => choice.word[..])
  tidy
}

fn tidy_paths(take paths: Paths?) -> Paths? {
  claim are_same_paths(result, old paths)

  if edit paths is some(:files(endings)) {
    endings.sort()
    endings.dedup()
  }

  paths
}
