// Follows the finished words of a command line through the tables.
import ./tables { Menu, Tables, are_sound, dead_end, has_ended }

// Where a line has got to.
pub data Cursor {
  state: Size,
  // The value that the last option is waiting for, as a position in the table of values.
  awaited: Size? = none,
  // The marks of the options that have been given.
  given: List<Size> = [],
}

// The options that one word gives, as positions in the table of options.
pub data Reading { options: List<Size>, ending: Ending }

// What the last option of a word does about its value. `attached` holds the value's position in its
// table, and the byte of the word where it starts.
pub type Ending = complete | awaits(Size) | attached(Size, Size)

pub const marker = "--"

// A lone - is an argument, which usually stands for the standard input.
pub fn looks_like_option(word: Str) -> Bool { word.starts_with("-") and word != "-" }

pub fn follow(tables: Tables, words: [Text]) -> Cursor {
  claim reached(tables, words) == result

  var cursor = Cursor { state: tables.start }
  for at, word in words {
    invariant reached(tables, words[..at]) == cursor

    cursor = step(tables, cursor, word)
  }

  cursor
}

pub fn step(tables: Tables, take cursor: Cursor, word: Str) -> Cursor {
  // An option that needs a value and is given by its name waits for one.
  claim if old cursor.awaited is none
      and looks_like_option(word)
      and word != marker
      and not word.has('=')
      and tables.states[old cursor.state].menu is some(menu)
      and find_option(tables, menu, word.bytes) is some(id)
      and tables.options[id].needs_value {
    result.state == old cursor.state and result.awaited == tables.options[id].value
  }

  // A value changes nothing else, whatever it looks like.
  claim if old cursor.awaited is not none {
    result.state == old cursor.state and result.given == old cursor.given and result.awaited is none
  }

  // Each option that a word gives is remembered, and none is ever forgotten.
  claim every mark in old cursor.given { result.given.has(mark) }
  claim every id in options_in(tables, old cursor, word) {
    result.given.has(tables.options[id].mark)
  }

  if cursor.awaited is not none { return Cursor { ..cursor, awaited: none } }

  state = tables.states[cursor.state]
  after_argument = state.next else cursor.state
  menu = state.menu else return Cursor { ..cursor, state: after_argument }
  if word == marker { return Cursor { ..cursor, state: menu.after_marker } }
  if looks_like_option(word) { return step_over_options(tables, menu, cursor, word) }

  subcommand = menu.subcommands.first_where(each => each.word == word)
  Cursor { ..cursor, state: subcommand?.target else after_argument }
}

fn step_over_options(tables: Tables, menu: Menu, take cursor: Cursor, word: Str) -> Cursor {
  reading = read_options(tables, menu, word) else return Cursor { ..cursor, state: dead_end }
  cursor.given.append(reading.options.map(id => tables.options[id].mark))
  if reading.ending is :awaits(value) { cursor.awaited = value }
  cursor
}

// Reads a word as an option's name, or else as a name with =value, or else as a cluster of
// one-letter options. It returns none if the word is none of those.
pub fn read_options(tables: Tables, menu: Menu, word: Str) -> Reading? {
  (name, attached) = word.cut('=')
  id = find_option(tables, menu, name.bytes) else return read_cluster(tables, menu, word)
  if attached is none {
    return Reading { options: [id], ending: ending_without_value(tables, id) }
  }

  Reading { options: [id], ending: :attached(try tables.options[id].value, name.size + 1) }
}

// In a cluster such as -xvfout.tar, the first option that takes a value gets the rest of the word.
fn read_cluster(tables: Tables, menu: Menu, word: Str) -> Reading? {
  if not looks_like_option(word) { return none }

  var options = List<Size>()
  for at in 1..word.size {
    id = try find_option(tables, menu, ['-', word[at]])
    options.push(id)
    value = tables.options[id].value else continue
    if at + 1 < word.size { return Reading { options, ending: :attached(value, at + 1) } }
    return Reading { options, ending: ending_without_value(tables, id) }
  }

  Reading { options, ending: :complete }
}

fn ending_without_value(tables: Tables, id: Size) -> Ending {
  row = tables.options[id]
  if row.value is some(value) and row.needs_value { :awaits(value) } else { :complete }
}

pub fn find_option(tables: Tables, menu: Menu, name: [u8]) -> Size? {
  menu.options.first_where(id => tables.options[id].word.bytes == name)
}

// The options that a word gives when it comes at the cursor.
pub fn options_in(tables: Tables, cursor: Cursor, word: Str) -> List<Size> {
  if cursor.awaited is not none or word == marker or not looks_like_option(word) { return [] }
  menu = tables.states[cursor.state].menu else return []
  read_options(tables, menu, word)?.options else []
}

// Where `follow` gets to, in a form that suits induction. It's none if a step panics.
pub spec fn reached(tables: Tables, words: [Text]) -> Cursor? {
  last = words.last() else return Cursor { state: tables.start }
  before = try reached(tables, words[..words.size - 1])
  step_if_returns(tables, before, last)
}

// To a proof, an optional result is none if the call doesn't return, so `reached` can call this.
pub fn step_if_returns(tables: Tables, cursor: Cursor, word: Str) -> Cursor? {
  step(tables, cursor, word)
}

// Whether the word at this position is the marker, and not an option's value.
pub spec fn is_marker_at(tables: Tables, words: [Text], at: Int) -> Bool {
  0 <= at < words.size
    and words[at] == marker
    and reached(tables, words[..at]) is some(before)
    and before.awaited is none
}

pub proof fn options_stay_ended(tables: Tables, words: [Text], at: Int) {
  require are_sound(tables.states), is_marker_at(tables, words, at)
  claim if reached(tables, words) is some(end) {
    has_ended(tables.states, end.state) and end.awaited is none
  }

  decreases words.size

  if at < words.size - 1 { options_stay_ended(tables, words[..words.size - 1], at) }
}

pub proof fn marks_are_never_forgotten(tables: Tables, words: [Text], count: Int) {
  require 0 <= count <= words.size
  claim if reached(tables, words[..count]) is some(earlier)
      and reached(tables, words) is some(end) {
    every mark in earlier.given { end.given.has(mark) }
  }

  decreases words.size

  if count < words.size {
    marks_are_never_forgotten(tables, words[..words.size - 1], count)
  }
}
