// Follows the finished words of a command line through the tables.
import ./tables { Tables, dead_end }

// Where a line has got to.
pub data Cursor { state: Size }

pub const marker = "--"

// A lone - is an argument, which usually stands for the standard input.
pub fn looks_like_option(word: Str) -> Bool { word.starts_with("-") and word != "-" }

pub fn follow(tables: Tables, words: [Text]) -> Cursor {
  var cursor = Cursor { state: tables.start }
  for word in words { cursor = step(tables, cursor, word) }
  cursor
}

pub fn step(tables: Tables, take cursor: Cursor, word: Str) -> Cursor {
  state = tables.states[cursor.state]
  after_argument = state.next else cursor.state
  menu = state.menu else return Cursor { state: after_argument }
  if word == marker { return Cursor { state: menu.after_marker } }
  if looks_like_option(word) { return Cursor { state: dead_end } }

  subcommand = menu.subcommands.first_where(each => each.word == word)
  Cursor { state: subcommand?.target else after_argument }
}
