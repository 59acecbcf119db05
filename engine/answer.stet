// Answers a completion request from the tables.
import ./cursor { Cursor, follow, read_options }
import ./description { Paths, Value }
import ./tables { Menu, OptionRow, Tables, are_sound, dead_end }
import ./spec/walk { is_marker_at, marks_are_never_forgotten, options_stay_ended, reached }

// `paths` is there if names from the disk may come next too, which only the shell looks up.
pub data Answer { suggestions: List<Suggestion> = [], paths: PathRequest? = none }

// `word` replaces all of the partly typed word. It isn't quoted.
pub data Suggestion { word: Text, description: Text, kind: Kind }

pub type Kind = subcommand | option | value

// Asks for the paths that begin with `prefix`. `lead` is what comes before the path in the same
// word, such as "--output=".
pub data PathRequest { lead: Text, prefix: Text, paths: Paths }

pub fn Answer.words(self) -> List<Text> { @suggestions.map(suggestion => suggestion.word) }

pub fn answer(tables: Tables, words: [Text], partial: Str) -> Answer {
  proved require are_sound(tables.states)

  // After the marker, all that's suggested is an argument's own choices.
  claim every at in 0..words.size {
    if is_marker_at(tables, words, at) {
      tables.states.get(reached(tables, words).state) is some(state)
        and tables.values.get(state.value) is some(argument)
        and has_only_choices(result, argument)
    }
  } by {
    if is_marker_at(tables, words, at) { options_stay_ended(tables, words, at) }
  }

  // No option is suggested if one that hides it was given at any point in the line.
  claim every count in 0..=words.size {
    has_no_hidden_option(
      result,
      tables,
      reached(tables, words).state,
      reached(tables, words[..count]).given,
    )
  } by {
    marks_are_never_forgotten(tables, words, count)
  }

  suggest(tables, follow(tables, words), partial)
}

fn suggest(tables: Tables, cursor: Cursor, partial: Str) -> Answer {
  claim has_no_hidden_option(result, tables, cursor.state, cursor.given)
  claim if cursor.awaited is some(value) { has_only_choices(result, tables.values[value]) }

  if cursor.awaited is some(value) { return suggest_value(tables.values[value], "", partial) }

  state = tables.states[cursor.state]
  argument = tables.values[state.value]
  menu = state.menu else return suggest_value(argument, "", partial)

  // Options wait for a dash, unless they're all that can come here.
  has_only_options = menu.subcommands.is_empty() and state.next == dead_end
  if partial.starts_with("-") or has_only_options {
    return suggest_option(tables, menu, cursor.given, partial)
  }

  suggest_subcommand_or_argument(menu, argument, partial)
}

fn suggest_option(tables: Tables, menu: Menu, given: List<Size>, partial: Str) -> Answer {
  // Names come first. Otherwise -n with the value "ame" could be suggested, and be read as -name.
  rows = menu.options.map(id => tables.options[id]).filter(row => row.word.starts_with(partial))
  if rows.is_empty() { return suggest_attached_value(tables, menu, given, partial) }

  Answer {
    suggestions: rows
      .filter(row => not is_hidden(row, given))
      .map(row => Suggestion { word: row.word, description: row.description, kind: :option }),
  }
}

// Completes the value in a word such as --format=j or -fj.
fn suggest_attached_value(tables: Tables, menu: Menu, given: List<Size>, partial: Str) -> Answer {
  claim every suggestion in result.suggestions { suggestion.kind == :value }
  claim if read_options(tables.options, menu.options, partial) is some(found)
      and result != (Answer {}) {
    every at in 0..found.options.size { is_allowed_in_word(tables, found.options, at, given) }
  }

  reading = read_options(tables.options, menu.options, partial) else return Answer {}
  :attached(value, at) = reading.ending else return Answer {}

  // A suggestion repeats the word's options, so each has to be allowed after those before it.
  var marks = copy given
  for done, id in reading.options {
    invariant every index in 0..done { marks.has(tables.options[reading.options[index]].mark) }
    invariant every index in 0..done { is_allowed_in_word(tables, reading.options, index, given) }

    if is_hidden(tables.options[id], marks) { return Answer {} }
    marks.push(tables.options[id].mark)
  }

  suggest_value(tables.values[value], partial[..at], partial[at..])
}

fn is_hidden(row: OptionRow, given: [Size]) -> Bool { row.hidden_by.any(mark => given.has(mark)) }

fn suggest_subcommand_or_argument(menu: Menu, argument: Value, partial: Str) -> Answer {
  subcommands = menu.subcommands
    .filter(each => each.word.starts_with(partial))
    .map(each => Suggestion { word: each.word, description: each.description, kind: :subcommand })

  // A choice is left out if it would be read as an option or as a subcommand.
  values = suggest_value(argument, "", partial)
  choices = values.suggestions.filter(choice => {
    not choice.word.starts_with("-") and not subcommands.any(each => each.word == choice.word)
  })

  Answer { suggestions: subcommands + choices, paths: values.paths }
}

fn suggest_value(value: Value, lead: Str, prefix: Str) -> Answer {
  suggestions = value.choices
    .filter(each => each.word.starts_with(prefix))
    .map(each => Suggestion { word: lead + each.word, description: each.description, kind: :value })

  Answer { suggestions, paths: value.paths.map(paths => PathRequest { lead, prefix, paths }) }
}

spec fn has_only_choices(found: Answer, value: Value) -> Bool {
  (if found.paths is some(request) { request.lead.size == 0 })
    and every suggestion in found.suggestions {
      suggestion.kind == :value and any choice in value.choices { choice.word == suggestion.word }
    }
}

// Whether each option that's suggested is one of the state's, which none of the marks hides.
spec fn has_no_hidden_option(found: Answer, tables: Tables, state: Int, marks: [Int]) -> Bool {
  every suggestion in found.suggestions {
    if suggestion.kind == :option {
      tables.states.get(state)?.menu is some(menu) and any id in menu.options {
        tables.options.get(id) is some(row)
          and row.word == suggestion.word
          and every mark in row.hidden_by { not marks.has(mark) }
      }
    }
  }
}

// Whether one of a word's options is hidden neither by the marks nor by those before it in the
// word.
spec fn is_allowed_in_word(tables: Tables, options: [Size], at: Int, marks: [Size]) -> Bool {
  every mark in tables.options[options[at]].hidden_by {
    not marks.has(mark) and every before in 0..at { tables.options[options[before]].mark != mark }
  }
}
