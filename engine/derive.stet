// Derives the states that a partly typed command can be in.
import ./description { Choice, Command, Option, Value }
import ./tables {
  Menu, OptionRow, State, Subcommand, Tables, are_sound, dead_end, has_ended, has_sound_links,
  intern, no_value,
}
import ./validate { printable }

// Rows are sorted and stored once, so that two states that differ only in the order in which the
// author listed things are equal.
type Builder {
  states: List<State>,
  options: Set<OptionRow>,
  values: Set<Value>,
  // A mark stands for a name, and for which option of that name it is on the way down from the
  // program. So the options of one line never share a mark, and like options of sibling commands
  // do, which lets their states be merged.
  marks: Set<(Text, Int)>,
}
  claim are_sound(@states)

// What a command gets from those above it. `declared` counts their options by name, including those
// that it doesn't inherit.
type Scope { inherited: List<OptionRow>, declared: Map<Text, Int> }

// The program has to have been validated.
pub fn derive(program: Command) -> Tables {
  claim are_sound(result.states)

  var builder = Builder {
    states: [State { value: no_value, next: none, menu: none }],
    options: Set(),
    values: Set.of([Value {}]),
    marks: Set(),
  }

  start = builder.add_command(program, Scope { inherited: [], declared: Map() })
  Tables {
    states: builder.states,
    options: builder.options.keys(),
    values: builder.values.keys(),
    start,
  }
}

// Adds the states of a command and its subcommands, and returns the one just after its name.
fn Builder.add_command(edit self, command: Command, scope: Scope) -> Size {
  claim result < @states.size and @states.size >= old @states.size

  (rows, inner_scope) = @resolve_options(command, scope)
  options = rows.map(row => intern(edit @options, row))

  var subcommands = List<Subcommand>()
  for subcommand in command.subcommands {
    invariant every each in subcommands { each.target < @states.size }

    target = @add_command(subcommand, inner_scope)
    description = printable(subcommand.description)
    for word in subcommand.names() { subcommands.push(Subcommand { word, description, target }) }
  }

  subcommands.sort_by(subcommand => subcommand.word[..])
  @add_places(command, options, subcommands)
}

// Adds two states for each of a command's arguments, one before the marker and one after it, and
// returns the first. It works from the last argument back, as a state has to follow its targets.
fn Builder.add_places(
  edit self,
  command: Command,
  options: List<Size>,
  take subcommands: List<Subcommand>,
) -> Size {
  proved require every each in subcommands { each.target < @states.size }
  claim result < @states.size and @states.size >= old @states.size

  var value: Size = no_value, next: Size? = dead_end, after_marker: Size = dead_end
  if command.rest is some(rest) {
    value = @add_value(rest)
    next = none
    after_marker = @add_state(State { value, next, menu: none })
  }

  for argument in reverse command.arguments {
    next = @add_state(State { value, next, menu: Menu { options, subcommands: [], after_marker } })
    value = @add_value(argument)
    after_marker = @add_state(State { value, next: after_marker, menu: none })
  }

  // No subcommand can follow an argument, so even one that repeats has to leave the first state.
  if next is none and not subcommands.is_empty() {
    next = @add_state(State { value, next, menu: Menu { options, subcommands: [], after_marker } })
  }

  @add_state(State { value, next, menu: Menu { options, subcommands, after_marker } })
}

// Returns a row for each name of each option that the command accepts, and the scope of its
// subcommands.
fn Builder.resolve_options(edit self, command: Command, scope: Scope) -> (List<OptionRow>, Scope) {
  var rows = copy scope.inherited, declared = copy scope.declared, local_marks = Set<Size>()
  for option in command.options {
    name = option.names.min() else panic("a validated option has a name")
    declared.increment(name)
    mark = intern(edit @marks, (name, declared[name]))
    rows.append(@option_rows(option, mark))
    if not option.is_inherited { local_marks.add(mark) }
  }

  rows.sort_by(row => row.word[..])
  for group in command.exclusive { rows = with_group(rows, group) }
  inherited = rows.filter(row => not local_marks.has(row.mark))
  (rows, Scope { inherited, declared })
}

fn Builder.option_rows(edit self, option: Option, mark: Size) -> List<OptionRow> {
  description = printable(option.description)
  value = option.takes.to_value().map(each => @add_value(each))
  needs_value = option.takes is :value(_)
  hidden_by: List<Size> = if option.is_repeatable { [] } else { [mark] }
  option.names.map(word => OptionRow { word, description, value, needs_value, mark, hidden_by })
}

// Has each option that the group names hide the others, under all of their names.
fn with_group(rows: [OptionRow], group: [Text]) -> List<OptionRow> {
  claim result.size == rows.size
  claim every at, row in rows {
    result[at] == (OptionRow { ..row, hidden_by: result[at].hidden_by })
      and every mark in row.hidden_by { result[at].hidden_by.has(mark) }
  }

  claim every a in rows {
    every b in rows {
      if group.has(a.word) and group.has(b.word) and a.mark != b.mark {
        every row in result {
          if row.mark == a.mark { row.hidden_by.has(b.mark) }
        }
      }
    }
  }

  members = rows.filter(row => group.has(row.word)).map(row => row.mark)
  rows.map(row => with_rivals(row, members))
}

fn with_rivals(row: OptionRow, members: [Size]) -> OptionRow {
  claim result == (OptionRow { ..row, hidden_by: result.hidden_by })
  claim every mark in row.hidden_by { result.hidden_by.has(mark) }
  claim if members.has(row.mark) {
    every mark in members { mark == row.mark or result.hidden_by.has(mark) }
  }

  if not members.has(row.mark) { return row }
  rivals = members.filter(mark => mark != row.mark)
  OptionRow { ..row, hidden_by: Set.of(row.hidden_by + rivals).keys().sorted() }
}

fn Builder.add_state(edit self, take state: State) -> Size {
  proved require has_sound_links(state, @states, @states.size)
  claim result == old @states.size and @states == old @states + [old state]

  @states.push(state)
  @states.size - 1
}

fn Builder.add_value(edit self, value: Value) -> Size {
  var choices = value.choices.map(choice => {
    Choice { word: choice.word, description: printable(choice.description) }
  })

  choices.sort_by(choice => choice.word[..])
  choices.dedup_by(choice => choice.word[..])

  var paths = copy value.paths
  if edit paths is some(:files(endings)) {
    endings.sort()
    endings.dedup()
  }

  intern(edit @values, Value { choices, paths })
}
