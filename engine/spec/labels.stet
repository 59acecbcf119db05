// Says what each derived state stands for in the description.
import ../answer { Answer }
import ../description { Choice, Command, Option, Origin, Value }
import ../tables { OptionRow, OriginRow, State, Subcommand, Tables, dead_end, ValueRow }
import ./calls { Declared, nearest_named }
import ./meaning {
  Place, Scope, are_same_paths, excludes, has_name, is_called, is_required, is_right, needs_value,
  nowhere, read_line, start_of, value_of,
}
import ./offers { is_offer }
import ./valid { are_distinct, has_clear_names }
import ./walk { reached }

// The place that a state stands for, and the mark of each option in that place's scope.
pub spec data Label { place: Place, marks: [Size] }

// The label after this many arguments.
pub spec fn Label.skipping(self, count: Int) -> Label {
  arguments = @place.arguments[count.clamp(0, @place.arguments.size)..]
  Label { ..self, place: Place { ..@place, subcommands: [], arguments } }
}

pub spec fn Label.ended(self) -> Label { Label { ..self, place: @place.after_marker() } }

// Whether what the tables offer is right for the program, after any words.
pub spec fn implement(tables: Tables, program: Command) -> Bool {
  every words: List<Text> {
    every partial: Text {
      every found: Answer {
        if is_offer(found, tables, reached(tables, words), partial.bytes) {
          is_right(found, read_line(program, words), partial.bytes)
        }
      }
    }
  }
}

pub spec fn are_labeled(
  states: [State],
  labels: [Label],
  rows: [OptionRow],
  values: [ValueRow],
) -> Bool {
  labels.size == states.size
    and labels.get(dead_end)?.place == nowhere()
    and every id, state in states { stands_for(state, id, labels, rows, values) }
}

// Whether the state offers what its place allows, and each word leads to the place that it should.
pub spec fn stands_for(
  state: State,
  id: Int,
  labels: [Label],
  rows: [OptionRow],
  values: [ValueRow],
) -> Bool {
  label = labels.get(id) else return false
  next = labels.get(state.next else id) else return false
  holds_value(values, state.value, label.place.argument() else no_argument(), label.marks)
    and are_different(label.marks)
    and next.place == label.place.after_argument()
    and keeps_marks(next, label)
    and match (state.menu, label.place.scope) {
      (none, none) => true
      (some(menu), some(scope)) => labels.get(menu.after_marker) is some(ended)
        and ended.place == label.place.after_marker()
        and keeps_marks(ended, label)
        and lists_options(menu.options, rows, values, scope, label.marks)
        and lists_subcommands(menu.subcommands, labels, label.place.subcommands, scope, label.marks)
      else => false
    }
}

// Marks still matter once options have ended, since a source may be passed an option's value.
pub spec fn keeps_marks(next: Label, label: Label) -> Bool {
  next.place == nowhere() or next.marks == label.marks
}

pub spec fn no_argument() -> Declared { Declared { value: Value {}, nameable: [] } }

pub spec fn holds_value(values: [ValueRow], id: Int, declared: Declared, marks: [Size]) -> Bool {
  values.get(id) is some(stored)
    and is_same_value(stored, declared.value)
    and has_source_of(stored, declared, marks)
}

pub spec fn is_same_value(row: ValueRow, value: Value) -> Bool {
  opaque

  are_same_paths(row.paths, value.paths) and have_same_choices(row.choices, value.choices)
}

pub spec fn have_same_choices(a: [Choice], b: [Choice]) -> Bool {
  every word: Text { has_choice(a, word) == has_choice(b, word) }
}

pub spec fn has_choice(choices: [Choice], word: Text) -> Bool {
  any choice in choices { choice.word == word }
}

// Whether the row has the value's source, with a mark in place of each option's name.
pub spec fn has_source_of(row: ValueRow, declared: Declared, marks: [Size]) -> Bool {
  opaque

  source = declared.value.source else return row.source is none
  row.source is some(stored)
    and stored.program == source.program
    and stored.time_limit == source.time_limit
    and stored.arguments.size == source.arguments.size
    and every at, argument in source.arguments {
      stored.arguments[at].flag == argument.flag
        and is_origin_of(stored.arguments[at].origin, argument.origin, declared.nameable, marks)
    }
}

pub spec fn is_origin_of(
  row: OriginRow,
  origin: Origin,
  nameable: [Option],
  marks: [Size],
) -> Bool {
  match origin {
    :fixed(word) => row is :fixed(stored) and stored == word
    :option(name) => row is :option(mark)
      and nearest_named(nameable, name) is some(option)
      and marks.get(option) == mark
    :argument(position) => row is :argument(stored) and stored == position
    :typed => row is :typed
  }
}

pub spec fn lists_subcommands(
  entries: [Subcommand],
  labels: [Label],
  commands: [Command],
  scope: Scope,
  marks: [Size],
) -> Bool {
  are_distinct(commands)
    and (every entry in entries { leads_to_one_of(entry, labels, commands, scope, marks) })
    and every command in commands {
      every word: Text {
        if has_name(command, word.bytes) {
          any entry in entries { entry.word == word }
        }
      }
    }
}

pub spec fn leads_to_one_of(
  entry: Subcommand,
  labels: [Label],
  commands: [Command],
  scope: Scope,
  marks: [Size],
) -> Bool {
  labels.get(entry.target) is some(target)
    and marks.is_prefix_of(target.marks)
    and any command in commands {
      has_name(command, entry.word.bytes) and target.place == start_of(command, scope)
    }
}

pub spec fn lists_options(
  ids: [Size],
  rows: [OptionRow],
  values: [ValueRow],
  scope: Scope,
  marks: [Size],
) -> Bool {
  has_clear_names(scope)
    and marks.size == scope.options.size
    and are_different(marks)
    and (every id in ids {
      rows.get(id) is some(row)
        and any option in 0..marks.size { is_row_of(row, values, scope, marks, option) }
    })
    and every option in 0..marks.size {
      every word: Text {
        if is_called(scope, option, word.bytes) {
          any id in ids { rows.get(id)?.word == word }
        }
      }
    }
}

pub spec fn are_different(marks: [Size]) -> Bool {
  every at, mark in marks {
    every earlier in 0..at { marks[earlier] != mark }
  }
}

// Whether the row has one of the option's names, takes what it takes, is required if it is, and is
// hidden by the marks of just those options that exclude it.
pub spec fn is_row_of(
  row: OptionRow,
  values: [ValueRow],
  scope: Scope,
  marks: [Size],
  option: Int,
) -> Bool {
  marks.get(option) == row.mark
    and is_called(scope, option, row.word.bytes)
    and row.needs_value == needs_value(scope, option)
    and row.is_required == is_required(scope, option)
    and holds_any_value(values, row.value, value_of(scope, option), marks)
    and (every mark in row.hidden_by { marks.has(mark) })
    and every other, mark in marks { row.hidden_by.has(mark) == excludes(scope, other, option) }
}

pub spec fn holds_any_value(values: [ValueRow], id: Int?, value: Declared?, marks: [Size]) -> Bool {
  position = id else return value is none
  value is some(each) and holds_value(values, position, each, marks)
}
