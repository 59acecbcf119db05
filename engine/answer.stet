// Answers a completion request from the tables.
import ./cursor { Cursor, follow, read_options }
import ./description { Paths, Value }
import ./tables { Menu, OptionRow, Tables, dead_end }

// `paths` is there if names from the disk may come next too, which only the shell looks up.
pub data Answer { suggestions: List<Suggestion> = [], paths: PathRequest? = none }

// `word` replaces all of the partly typed word. It isn't quoted.
pub data Suggestion { word: Text, description: Text, kind: Kind }

pub type Kind = subcommand | option | value

// Asks for the paths that begin with `prefix`. `lead` is what comes before the path in the same
// word, such as "--output=".
pub data PathRequest { lead: Text, prefix: Text, paths: Paths }

pub fn Answer.words(self) -> List<Text> { @suggestions.map(suggestion => suggestion.word) }

pub fn answer(tables: Tables, words: [Text], partial: Str) -> Answer {
  suggest(tables, follow(tables, words), partial)
}

fn suggest(tables: Tables, cursor: Cursor, partial: Str) -> Answer {
  if cursor.awaited is some(value) { return suggest_value(tables.values[value], "", partial) }

  state = tables.states[cursor.state]
  argument = tables.values[state.value]
  menu = state.menu else return suggest_value(argument, "", partial)

  // Options wait for a dash, unless they're all that can come here.
  has_only_options = menu.subcommands.is_empty() and state.next == dead_end
  if partial.starts_with("-") or has_only_options {
    return suggest_option(tables, menu, cursor.given, partial)
  }

  suggest_subcommand_or_argument(menu, argument, partial)
}

fn suggest_option(tables: Tables, menu: Menu, given: List<Size>, partial: Str) -> Answer {
  // Names come first. Otherwise -n with the value "ame" could be suggested, and be read as -name.
  rows = menu.options.map(id => tables.options[id]).filter(row => row.word.starts_with(partial))
  if rows.is_empty() { return suggest_attached_value(tables, menu, given, partial) }

  Answer {
    suggestions: rows
      .filter(row => not is_hidden(row, given))
      .map(row => Suggestion { word: row.word, description: row.description, kind: :option }),
  }
}

// Completes the value in a word such as --format=j or -fj.
fn suggest_attached_value(tables: Tables, menu: Menu, given: List<Size>, partial: Str) -> Answer {
  reading = read_options(tables, menu, partial) else return Answer {}
  :attached(value, at) = reading.ending else return Answer {}

  // A suggestion repeats the word's options, so each has to be allowed after those before it.
  var marks = copy given
  for id in reading.options {
    if is_hidden(tables.options[id], marks) { return Answer {} }
    marks.push(tables.options[id].mark)
  }

  suggest_value(tables.values[value], partial[..at], partial[at..])
}

fn is_hidden(row: OptionRow, given: [Size]) -> Bool { row.hidden_by.any(mark => given.has(mark)) }

fn suggest_subcommand_or_argument(menu: Menu, argument: Value, partial: Str) -> Answer {
  subcommands = menu.subcommands
    .filter(each => each.word.starts_with(partial))
    .map(each => Suggestion { word: each.word, description: each.description, kind: :subcommand })

  // A choice is left out if it would be read as an option or as a subcommand.
  values = suggest_value(argument, "", partial)
  choices = values.suggestions.filter(choice => {
    not choice.word.starts_with("-") and not subcommands.any(each => each.word == choice.word)
  })

  Answer { suggestions: subcommands + choices, paths: values.paths }
}

fn suggest_value(value: Value, lead: Str, prefix: Str) -> Answer {
  suggestions = value.choices
    .filter(each => each.word.starts_with(prefix))
    .map(each => Suggestion { word: lead + each.word, description: each.description, kind: :value })

  Answer { suggestions, paths: value.paths.map(paths => PathRequest { lead, prefix, paths }) }
}
