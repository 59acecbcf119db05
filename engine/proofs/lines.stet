// Shows that labeled tables read a line as the description does.
import ../description { Command }
import ../spec/calls { Past }
import ../spec/labels {
  Label, are_labeled, holds_any_value, is_row_of, lists_options, lists_subcommands,
}
import ../spec/meaning {
  Line, Scope, Split, has_name, is_called, no_scope, nowhere, option_named, read_letters, read_line,
  read_word, start_of,
}
import ../spec/valid { has_clear_names }
import ../spec/walk { Position, after_word, id_named, marks_of, reached, split_cluster, split_word }
import ../tables { OptionRow, Subcommand, Tables, ValueRow }

// A state's options, and what they stand for.
pub spec data Listing {
  ids: [Size],
  rows: [OptionRow],
  values: [ValueRow],
  scope: Scope,
  marks: [Size],
}

pub spec fn Listing.is_right(self) -> Bool { lists_options(@ids, @rows, @values, @scope, @marks) }

pub spec fn Listing.pairs(self, id: Int, option: Int) -> Bool {
  @rows.get(id) is some(row) and is_row_of(row, @values, @scope, @marks, option)
}

pub spec fn Listing.pairs_all(self, ids: [Int], options: [Int]) -> Bool {
  ids.size == options.size and every at, id in ids { @pairs(id, options[at]) }
}

pub spec fn Listing.pairs_splits(self, a: Split?, b: Split?) -> Bool {
  first = a else return b is none
  b is some(second)
    and first.value_at == second.value_at
    and @pairs_all(first.options, second.options)
}

// Whether the position stands for the line.
pub spec fn tracks(at: Position, line: Line, labels: [Label], values: [ValueRow]) -> Bool {
  labels.get(at.state) is some(label)
    and label.place == line.place
    and holds_any_value(values, at.awaited, line.awaited, label.marks)
    and (line.awaited is none or line.place.scope is not none)
    and (line.place == nowhere()
      or (are_marks_of(at.given, line.given, label.marks)
        and is_past_of(at.past, line.past, label.marks)))
}

// Whether the pasts are the same, but for a mark in place of each option.
pub spec fn is_past_of(marked: Past, past: Past, marks: [Size]) -> Bool {
  marked.arguments == past.arguments
    and marked.values.size == past.values.size
    and every at, each in past.values {
      marks.get(each.0) == marked.values[at].0 and marked.values[at].1 == each.1
    }
}

pub spec fn are_marks_of(given: [Int], options: [Int], marks: [Size]) -> Bool {
  given.size == options.size and every at, option in options { marks.get(option) == given[at] }
}

pub proof fn a_name_has_one_option(scope: Scope, option: Int, name: [u8]) {
  require has_clear_names(scope), is_called(scope, option, name)
  claim option_named(scope, name) == option
}

pub proof fn names_are_found(listing: Listing, name: [u8]) {
  require listing.is_right()
  claim match (id_named(listing.rows, listing.ids, name), option_named(listing.scope, name)) {
    (none, none) => true
    (some(id), some(option)) => listing.pairs(id, option)
    else => false
  }
}

proof fn clusters_are_read(listing: Listing, word: [u8], ids: [Int], options: [Int]) {
  require listing.is_right(), listing.pairs_all(ids, options)
  claim listing.pairs_splits(
    split_cluster(listing.rows, listing.ids, word, ids),
    read_letters(listing.scope, word, options),
  )
  decreases word.size - ids.size

  if word.get(ids.size + 1) is some(letter) {
    names_are_found(listing, ['-', letter])
    if id_named(listing.rows, listing.ids, ['-', letter]) is some(id)
        and option_named(listing.scope, ['-', letter]) is some(option) {
      clusters_are_read(listing, word, ids + [id], options + [option])
    }
  }
}

pub proof fn options_are_read(listing: Listing, word: [u8]) {
  require listing.is_right()
  claim listing.pairs_splits(
    split_word(listing.rows, listing.ids, word),
    read_word(listing.scope, word),
  )

  names_are_found(listing, word.cut('=').0)
  clusters_are_read(listing, word, [], [])
}

proof fn subcommands_are_found(
  entries: [Subcommand],
  labels: [Label],
  commands: [Command],
  scope: Scope,
  marks: [Size],
  word: [u8],
) {
  require lists_subcommands(entries, labels, commands, scope, marks)
  claim match (
    entries.find_where(each => each.word.bytes == word),
    commands.find_where(each => has_name(each, word)),
  ) {
    (none, none) => true
    (some(entry), some(command)) => labels.get(entries[entry].target) is some(target)
      and target.place == start_of(commands[command], scope)
      and marks.is_prefix_of(target.marks)
    else => false
  }
}

proof fn values_are_tracked(
  marked: Past,
  past: Past,
  marks: [Size],
  given: [Int],
  options: [Int],
  value: [u8],
) {
  require is_past_of(marked, past, marks), are_marks_of(given, options, marks)
  claim is_past_of(marked.with_value(given, value), past.with_value(options, value), marks)
}

proof fn splits_are_tracked(
  listing: Listing,
  at: Position,
  line: Line,
  first: Split,
  second: Split,
  word: [u8],
) {
  spec given = at.given + marks_of(listing.rows, first.options)

  require listing.pairs_splits(first, second),
    are_marks_of(at.given, line.given, listing.marks),
    is_past_of(at.past, line.past, listing.marks)

  claim are_marks_of(given, line.given + second.options, listing.marks)
  claim is_past_of(
    at.past.with_attached(given, word, first.value_at),
    line.past.with_attached(line.given + second.options, word, second.value_at),
    listing.marks,
  )
}

proof fn words_are_tracked(tables: Tables, labels: [Label], at: Position, line: Line, word: [u8]) {
  require are_labeled(tables.states, labels, tables.options, tables.values),
    tracks(at, line, labels, tables.values)
  claim tracks(after_word(tables, at, word), line.after(word), labels, tables.values)

  spec state = tables.states[at.state]
  spec marks = labels[at.state].marks
  if state.menu is some(menu) and line.place.scope is some(scope) {
    spec listing = Listing {
      ids: menu.options,
      rows: tables.options,
      values: tables.values,
      scope,
      marks,
    }

    values_are_tracked(at.past, line.past, marks, at.given, line.given, word)
    options_are_read(listing, word)
    if split_word(tables.options, menu.options, word) is some(first)
        and read_word(scope, word) is some(second) {
      splits_are_tracked(listing, at, line, first, second, word)
    }

    subcommands_are_found(menu.subcommands, labels, line.place.subcommands, scope, marks, word)
  }
}

pub proof fn lines_are_tracked(tables: Tables, labels: [Label], program: Command, words: [Text]) {
  require are_labeled(tables.states, labels, tables.options, tables.values),
    labels.get(tables.start)?.place == start_of(program, no_scope())
  claim tracks(reached(tables, words), read_line(program, words), labels, tables.values)

  if words.last() is some(last) {
    spec earlier = words[..words.size - 1]
    lines_are_tracked(tables, labels, program, earlier)
    words_are_tracked(
      tables,
      labels,
      reached(tables, earlier),
      read_line(program, earlier),
      last.bytes,
    )
  }
}
