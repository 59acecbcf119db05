// Follows the finished words of a command line through the tables.
import ./spec/calls { Past }
import ./spec/meaning { Split }
import ./spec/walk { Position, after_word, id_named, reached, split_cluster, split_word }
import ./tables { Menu, OptionRow, Tables, dead_end }

// Where a line has got to.
pub data Cursor {
  state: Size,
  // The value that the last option is waiting for, as a position in the table of values.
  awaited: Size? = none,
  // The marks of the options that have been given.
  given: List<Size> = [],
  earlier: Earlier = Earlier {},
}

// What a source may be passed from the finished words: each value that an option was given, with
// the option's mark, and the arguments. No subcommand follows an argument, so they're all the
// current command's.
pub data Earlier { values: List<(Size, Str)> = [], arguments: List<Str> = [] }

// The options that one word gives, as positions in the table of options.
pub data Reading { options: List<Size>, ending: Ending }

// What the last option of a word does about its value. `attached` holds the value's position in its
// table, and the byte of the word where it starts.
pub type Ending = complete | awaits(Size) | attached(Size, Size)

pub const marker = "--"

// A lone - is an argument, which usually stands for the standard input.
pub fn looks_like_option(word: Str) -> Bool { word.starts_with("-") and word != "-" }

pub fn follow(tables: Tables, words: [Text]) -> Cursor {
  claim position_of(result) == reached(tables, words)

  var cursor = Cursor { state: tables.start }
  for word in words { cursor = step(tables, cursor, word) }
  cursor
}

pub fn step(tables: Tables, take cursor: Cursor, word: Str) -> Cursor {
  claim position_of(result) == after_word(tables, position_of(old cursor), word.bytes)

  if cursor.awaited is not none { return with_value(cursor, word) }

  state = tables.states[cursor.state]
  after_argument = state.next else cursor.state
  menu = state.menu else return with_argument(cursor, word, after_argument)
  if word == marker { return Cursor { ..cursor, state: menu.after_marker } }
  if looks_like_option(word) { return step_over_options(tables, menu, cursor, word) }

  subcommand = menu.subcommands.first_where(each => each.word == word)
    else return with_argument(cursor, word, after_argument)
  Cursor { ..cursor, state: subcommand.target }
}

fn with_argument(take cursor: Cursor, word: Str, next: Size) -> Cursor {
  claim past_of(result.earlier) == past_of(old cursor.earlier).with_argument(word.bytes)

  cursor.earlier.arguments.push(word)
  Cursor { ..cursor, state: next }
}

// A value belongs to the last option that was given.
fn with_value(take cursor: Cursor, value: Str) -> Cursor {
  claim past_of(result.earlier)
    == past_of(old cursor.earlier).with_value(old cursor.given, value.bytes)

  mark = cursor.given.last() else panic("a value follows an option")
  cursor.earlier.values.push((mark, value))
  Cursor { ..cursor, awaited: none }
}

fn step_over_options(tables: Tables, menu: Menu, take cursor: Cursor, word: Str) -> Cursor {
  reading = read_options(tables.options, menu.options, word)
    else return Cursor { ..cursor, state: dead_end }
  cursor.given.append(reading.options.map(id => tables.options[id].mark))
  match reading.ending {
    :complete => cursor
    :awaits(value) => Cursor { ..cursor, awaited: value }
    :attached(_, at) => with_value(cursor, word[at..])
  }
}

// Reads a word as the name of one of the options in `ids`, or else as a name with =value, or else
// as a cluster of one-letter options. It returns none if the word is none of those.
pub fn read_options(rows: [OptionRow], ids: [Size], word: Str) -> Reading? {
  claim is_reading_of(result, split_word(rows, ids, word.bytes), rows)

  (name, attached) = word.cut('=')
  id = find_option(rows, ids, name.bytes) else return read_cluster(rows, ids, word)
  if attached is none {
    return Reading { options: [id], ending: ending_without_value(rows[id]) }
  }

  Reading { options: [id], ending: :attached(try rows[id].value, name.size + 1) }
}

// In a cluster such as -xvfout.tar, the first option that takes a value gets the rest of the word.
fn read_cluster(rows: [OptionRow], ids: [Size], word: Str) -> Reading? {
  claim if looks_like_option(word) {
    is_reading_of(result, split_cluster(rows, ids, word.bytes, []), rows)
  } else {
    result is none
  }

  if not looks_like_option(word) { return none }

  var options = List<Size>()
  for at in 1..word.size {
    invariant options.size == at - 1
    invariant split_cluster(rows, ids, word.bytes, [])
      == split_cluster(rows, ids, word.bytes, options)

    id = try find_option(rows, ids, ['-', word[at]])
    options.push(id)
    value = rows[id].value else continue
    if at + 1 < word.size { return Reading { options, ending: :attached(value, at + 1) } }
    return Reading { options, ending: ending_without_value(rows[id]) }
  }

  Reading { options, ending: :complete }
}

fn ending_without_value(row: OptionRow) -> Ending {
  if row.value is some(value) and row.needs_value { :awaits(value) } else { :complete }
}

fn find_option(rows: [OptionRow], ids: [Size], name: [u8]) -> Size? {
  claim result == id_named(rows, ids, name)

  ids.first_where(id => rows[id].word.bytes == name)
}

pub spec fn position_of(cursor: Cursor) -> Position {
  Position {
    state: cursor.state,
    awaited: cursor.awaited,
    given: cursor.given,
    past: past_of(cursor.earlier),
  }
}

pub spec fn past_of(earlier: Earlier) -> Past {
  Past {
    values: earlier.values.map(each => (Int(each.0), each.1.bytes)),
    arguments: earlier.arguments.map(word => word.bytes),
  }
}

pub spec fn is_reading_of(found: Reading?, expected: Split?, rows: [OptionRow]) -> Bool {
  reading = found else return expected is none
  split = expected else return false
  last = rows.get(split.options.last() else -1) else return false
  reading.options == split.options and match reading.ending {
    :complete => split.value_at is none and not (last.needs_value and last.value is not none)
    :awaits(value) => split.value_at is none and last.needs_value and last.value == value
    :attached(value, at) => split.value_at == at and last.value == value
  }
}
