// Answers a completion request from the tables.
import ./cursor { Cursor, follow }
import ./description { Paths, Value }
import ./tables { Menu, Tables }

// `paths` is there if names from the disk may come next too, which only the shell looks up.
pub data Answer { suggestions: List<Suggestion> = [], paths: PathRequest? = none }

// `word` replaces all of the partly typed word. It isn't quoted.
pub data Suggestion { word: Text, description: Text, kind: Kind }

pub type Kind = subcommand | option | value

// Asks for the paths that begin with `prefix`. `lead` is what comes before the path in the same
// word, such as "--output=".
pub data PathRequest { lead: Text, prefix: Text, paths: Paths }

pub fn Answer.words(self) -> List<Text> { @suggestions.map(suggestion => suggestion.word) }

pub fn answer(tables: Tables, words: [Text], partial: Str) -> Answer {
  suggest(tables, follow(tables, words), partial)
}

fn suggest(tables: Tables, cursor: Cursor, partial: Str) -> Answer {
  state = tables.states[cursor.state]
  argument = tables.values[state.value]
  menu = state.menu else return suggest_value(argument, "", partial)
  if partial.starts_with("-") { return Answer {} }

  suggest_subcommand_or_argument(menu, argument, partial)
}

fn suggest_subcommand_or_argument(menu: Menu, argument: Value, partial: Str) -> Answer {
  subcommands = menu.subcommands
    .filter(each => each.word.starts_with(partial))
    .map(each => Suggestion { word: each.word, description: each.description, kind: :subcommand })

  // A choice is left out if it would be read as an option or as a subcommand.
  values = suggest_value(argument, "", partial)
  choices = values.suggestions.filter(choice => {
    not choice.word.starts_with("-") and not subcommands.any(each => each.word == choice.word)
  })

  Answer { suggestions: subcommands + choices, paths: values.paths }
}

fn suggest_value(value: Value, lead: Str, prefix: Str) -> Answer {
  suggestions = value.choices
    .filter(each => each.word.starts_with(prefix))
    .map(each => Suggestion { word: lead + each.word, description: each.description, kind: :value })

  Answer { suggestions, paths: value.paths.map(paths => PathRequest { lead, prefix, paths }) }
}
