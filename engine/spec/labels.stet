// Says what each derived state stands for in the description.
import ../answer { Answer }
import ../description { Command, Value }
import ../tables { OptionRow, State, Subcommand, Tables, dead_end, ValueRow }
import ./meaning {
  Candidates, Place, Scope, are_same_paths, candidates_of, excludes, has_name, is_called, is_right,
  needs_value, nowhere, read_line, start_of, value_of,
}
import ./offers { candidates_in, is_offer }
import ./valid { are_distinct, has_clear_names }
import ./walk { reached }

// The place that a state stands for, and the mark of each option in that place's scope.
pub spec data Label { place: Place, marks: [Size] }

// The label after this many arguments.
pub spec fn Label.skipping(self, count: Int) -> Label {
  arguments = @place.arguments[count.clamp(0, @place.arguments.size)..]
  Label { ..self, place: Place { ..@place, subcommands: [], arguments } }
}

pub spec fn Label.ended(self) -> Label { Label { ..self, place: @place.after_marker() } }

// Whether what the tables offer is right for the program, after any words.
pub spec fn implement(tables: Tables, program: Command) -> Bool {
  every words: List<Text> {
    every partial: Text {
      every found: Answer {
        if is_offer(found, tables, reached(tables, words), partial.bytes) {
          is_right(found, read_line(program, words), partial.bytes)
        }
      }
    }
  }
}

pub spec fn are_labeled(
  states: [State],
  labels: [Label],
  rows: [OptionRow],
  values: [ValueRow],
) -> Bool {
  labels.size == states.size
    and labels.get(dead_end)?.place == nowhere()
    and every id, state in states { stands_for(state, id, labels, rows, values) }
}

// Whether the state offers what its place allows, and each word leads to the place that it should.
pub spec fn stands_for(
  state: State,
  id: Int,
  labels: [Label],
  rows: [OptionRow],
  values: [ValueRow],
) -> Bool {
  label = labels.get(id) else return false
  next = labels.get(state.next else id) else return false
  holds_value(values, state.value, label.place.argument() else Value {})
    and next.place == label.place.after_argument()
    and (next.place.scope is none or next.marks == label.marks)
    and match (state.menu, label.place.scope) {
      (none, none) => true
      (some(menu), some(scope)) => labels.get(menu.after_marker)?.place
          == label.place.after_marker()
        and lists_options(menu.options, rows, values, scope, label.marks)
        and lists_subcommands(menu.subcommands, labels, label.place.subcommands, scope, label.marks)
      else => false
    }
}

pub spec fn holds_value(values: [ValueRow], id: Int, value: Value) -> Bool {
  values.get(id) is some(stored) and is_same_value(candidates_in(stored), candidates_of(value))
}

pub spec fn is_same_value(a: Candidates, b: Candidates) -> Bool {
  opaque

  are_same_paths(a.paths, b.paths)
    and every word: Text { has_choice(a, word) == has_choice(b, word) }
}

pub spec fn has_choice(value: Candidates, word: Text) -> Bool {
  any choice in value.choices { choice.word == word }
}

pub spec fn lists_subcommands(
  entries: [Subcommand],
  labels: [Label],
  commands: [Command],
  scope: Scope,
  marks: [Size],
) -> Bool {
  are_distinct(commands)
    and (every entry in entries { leads_to_one_of(entry, labels, commands, scope, marks) })
    and every command in commands {
      every word: Text {
        if has_name(command, word.bytes) {
          any entry in entries { entry.word == word }
        }
      }
    }
}

pub spec fn leads_to_one_of(
  entry: Subcommand,
  labels: [Label],
  commands: [Command],
  scope: Scope,
  marks: [Size],
) -> Bool {
  labels.get(entry.target) is some(target)
    and marks.is_prefix_of(target.marks)
    and any command in commands {
      has_name(command, entry.word.bytes) and target.place == start_of(command, scope)
    }
}

pub spec fn lists_options(
  ids: [Size],
  rows: [OptionRow],
  values: [ValueRow],
  scope: Scope,
  marks: [Size],
) -> Bool {
  has_clear_names(scope)
    and marks.size == scope.options.size
    and are_different(marks)
    and (every id in ids {
      rows.get(id) is some(row)
        and any option in 0..marks.size { is_row_of(row, values, scope, marks, option) }
    })
    and every option in 0..marks.size {
      every word: Text {
        if is_called(scope, option, word.bytes) {
          any id in ids { rows.get(id)?.word == word }
        }
      }
    }
}

pub spec fn are_different(marks: [Size]) -> Bool {
  every at, mark in marks {
    every earlier in 0..at { marks[earlier] != mark }
  }
}

// Whether the row has one of the option's names, takes what it takes, and is hidden by the marks of
// just those options that exclude it.
pub spec fn is_row_of(
  row: OptionRow,
  values: [ValueRow],
  scope: Scope,
  marks: [Size],
  option: Int,
) -> Bool {
  marks.get(option) == row.mark
    and is_called(scope, option, row.word.bytes)
    and row.needs_value == needs_value(scope, option)
    and holds_any_value(values, row.value, value_of(scope, option))
    and (every mark in row.hidden_by { marks.has(mark) })
    and every other, mark in marks { row.hidden_by.has(mark) == excludes(scope, other, option) }
}

pub spec fn holds_any_value(values: [ValueRow], id: Int?, value: Value?) -> Bool {
  position = id else return value is none
  value is some(each) and holds_value(values, position, each)
}
