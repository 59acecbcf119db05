// Says how the tables are read, in terms that only proofs use. cursor.stet is proved to do the
// same.
import ../tables { OptionRow, Tables, dead_end }
import ./calls { Past, no_past }
import ./meaning { Split }

// What a Cursor holds. In its past, an option is known by its mark.
pub spec data Position { state: Int, awaited: Int?, given: [Int], past: Past }

// Where the finished words of a line lead.
pub spec fn reached(tables: Tables, words: [Text]) -> Position {
  last = words.last()
    else return Position { state: tables.start, awaited: none, given: [], past: no_past() }
  after_word(tables, reached(tables, words[..words.size - 1]), last.bytes)
}

pub spec fn after_word(tables: Tables, from: Position, word: [u8]) -> Position {
  if from.awaited is not none {
    return Position { ..from, awaited: none, past: from.past.with_value(from.given, word) }
  }

  state = tables.states.get(from.state) else return from
  after_argument = Position {
    ..from,
    state: state.next else from.state,
    past: from.past.with_argument(word),
  }

  menu = state.menu else return after_argument
  if word == "--" { return Position { ..from, state: menu.after_marker } }
  if word.size > 1 and word[0] == '-' {
    split = split_word(tables.options, menu.options, word)
      else return Position { ..from, state: dead_end }

    return after_options(tables.options, from, split, word)
  }

  at = menu.subcommands.find_where(each => each.word.bytes == word) else return after_argument
  Position { ..from, state: menu.subcommands[at].target }
}

pub spec fn after_options(rows: [OptionRow], from: Position, split: Split, word: [u8]) -> Position {
  last = rows.get(split.options.last() else -1)
  Position {
    state: from.state,
    awaited: if last is some(row) and row.needs_value and split.value_at is none {
      row.value
    } else {
      none
    },
    given: from.given + marks_of(rows, split.options),
    past: from.past.with_attached(from.given + marks_of(rows, split.options), word, split.value_at),
  }
}

pub spec fn marks_of(rows: [OptionRow], ids: [Int]) -> [Int] {
  ids.map(id => rows.get(id)?.mark else -1)
}

pub spec fn split_word(rows: [OptionRow], ids: [Size], word: [u8]) -> Split? {
  (name, value) = word.cut('=')
  if id_named(rows, ids, name) is some(id) {
    if value is none { return Split { options: [id], value_at: none } }
    return if takes_value(rows, id) {
      Split { options: [id], value_at: name.size + 1 }
    } else {
      none
    }
  }

  if word.size > 1 and word[0] == '-' { split_cluster(rows, ids, word, []) } else { none }
}

// `before` has the options of the letters that have been read.
pub spec fn split_cluster(rows: [OptionRow], ids: [Size], word: [u8], before: [Int]) -> Split? {
  decreases word.size - before.size

  at = before.size + 1
  if at >= word.size { return Split { options: before, value_at: none } }
  id = try id_named(rows, ids, ['-', word[at]])
  if takes_value(rows, id) and at + 1 < word.size {
    return Split { options: before + [id], value_at: at + 1 }
  }

  split_cluster(rows, ids, word, before + [id])
}

pub spec fn id_named(rows: [OptionRow], ids: [Size], name: [u8]) -> Int? {
  ids[try ids.find_where(id => rows.get(id) is some(row) and row.word.bytes == name)]
}

pub spec fn takes_value(rows: [OptionRow], id: Int) -> Bool { rows.get(id)?.value is not none }
