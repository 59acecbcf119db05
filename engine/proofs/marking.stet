// Shows that a line is read in the same way, whichever options are required.
import ../answer { Kind }
import ../description { Command, Option }
import ../spec/calls { Declared, Past, nearest_named }
import ../spec/rules { are_marked, is_marked }
import ../spec/meaning {
  Line, Place, Scope, are_allowed, begins_some_name, candidates_of, excludes, has_name, is_called,
  members, needs_value, no_scope, option_named, read_letters, read_line, read_word, scope_of,
  start_of, value_of,
}

// Each of these says that `b` is `a`, with `chosen` marked in the options that it holds.
spec fn scopes_match(a: Scope, b: Scope, chosen: Option) -> Bool {
  are_marked(a.options, b.options, chosen)
    and a.first_own == b.first_own
    and a.groups == b.groups
    and a.nameable.size == b.nameable.size
    and every at, options in a.nameable { are_marked(options, b.nameable[at], chosen) }
}

spec fn values_match(a: Declared?, b: Declared?, chosen: Option) -> Bool {
  first = a else return b is none
  b is some(second)
    and first.value == second.value
    and are_marked(first.nameable, second.nameable, chosen)
}

spec fn places_match(a: Place, b: Place, chosen: Option) -> Bool {
  a.subcommands.size == b.subcommands.size
    and (every at, each in a.subcommands { is_marked(each, b.subcommands[at], chosen) })
    and a.arguments.size == b.arguments.size
    and (every at, each in a.arguments { values_match(each, b.arguments[at], chosen) })
    and values_match(a.rest, b.rest, chosen)
    and match (a.scope, b.scope) {
      (none, none) => true
      (some(first), some(second)) => scopes_match(first, second, chosen)
      else => false
    }
}

spec fn lines_match(a: Line, b: Line, chosen: Option) -> Bool {
  places_match(a.place, b.place, chosen)
    and values_match(a.awaited, b.awaited, chosen)
    and a.given == b.given
    and a.past == b.past
}

proof fn names_match(a: Scope, b: Scope, chosen: Option, name: [u8]) {
  require are_marked(a.options, b.options, chosen), a.first_own == b.first_own
  claim every option: Int { is_called(a, option, name) == is_called(b, option, name) }
  claim option_named(a, name) == option_named(b, name)
}

proof fn members_match(a: Scope, b: Scope, chosen: Option, names: [Text]) {
  require are_marked(a.options, b.options, chosen), a.first_own == b.first_own
  claim members(a, names) == members(b, names)

  filter_same(
    range_list(0, a.options.size),
    option => any name in names { is_called(a, option, name.bytes) },
    option => any name in names { is_called(b, option, name.bytes) },
  )
}

proof fn starts_match(before: Command, after: Command, a: Scope, b: Scope, chosen: Option) {
  require is_marked(before, after, chosen), scopes_match(a, b, chosen)
  claim places_match(start_of(before, a), start_of(after, b), chosen)

  spec first = Scope { ..scope_of(before, a), groups: [] }
  spec second = Scope { ..scope_of(after, b), groups: [] }
  prove every names in before.exclusive { members(first, names) == members(second, names) } by {
    members_match(first, second, chosen, names)
  }
}

proof fn options_match(a: Scope, b: Scope, chosen: Option, option: Int) {
  require scopes_match(a, b, chosen)
  claim values_match(value_of(a, option), value_of(b, option), chosen)
  claim needs_value(a, option) == needs_value(b, option)
}

proof fn letters_match(a: Scope, b: Scope, chosen: Option, word: [u8], before: [Int]) {
  require scopes_match(a, b, chosen)
  claim read_letters(a, word, before) == read_letters(b, word, before)
  decreases word.size - before.size

  if word.get(before.size + 1) is some(letter) {
    names_match(a, b, chosen, ['-', letter])
    if option_named(a, ['-', letter]) is some(option) {
      letters_match(a, b, chosen, word, before + [option])
    }
  }
}

proof fn words_match(a: Scope, b: Scope, chosen: Option, word: [u8]) {
  require scopes_match(a, b, chosen)
  claim read_word(a, word) == read_word(b, word)

  letters_match(a, b, chosen, word, [])
}

proof fn subcommands_match(a: Place, b: Place, chosen: Option, word: [u8]) {
  require places_match(a, b, chosen)
  claim a.subcommands.find_where(each => has_name(each, word))
    == b.subcommands.find_where(each => has_name(each, word))
  claim a.has_subcommand(word) == b.has_subcommand(word)
}

proof fn steps_match(a: Line, b: Line, chosen: Option, word: [u8]) {
  require lines_match(a, b, chosen)
  claim lines_match(a.after(word), b.after(word), chosen)

  if a.place.scope is some(first) and b.place.scope is some(second) {
    words_match(first, second, chosen, word)
    options_match(first, second, chosen, read_word(first, word)?.options.last() else -1)
    subcommands_match(a.place, b.place, chosen, word)
    if a.place.subcommands.find_where(each => has_name(each, word)) is some(at) {
      starts_match(a.place.subcommands[at], b.place.subcommands[at], first, second, chosen)
    }
  }
}

proof fn readings_match(before: Command, after: Command, chosen: Option, words: [Text]) {
  require is_marked(before, after, chosen)
  claim lines_match(read_line(before, words), read_line(after, words), chosen)

  if words.last() is some(last) {
    spec earlier = words[..words.size - 1]
    readings_match(before, after, chosen, earlier)
    steps_match(read_line(before, earlier), read_line(after, earlier), chosen, last.bytes)
  } else {
    starts_match(before, after, no_scope(), no_scope(), chosen)
  }
}

proof fn candidates_match(a: Declared, b: Declared, chosen: Option, past: Past) {
  require values_match(a, b, chosen)
  claim candidates_of(a, past) == candidates_of(b, past)
}

proof fn slots_match(a: Line, b: Line, chosen: Option, partial: [u8]) {
  require lines_match(a, b, chosen)
  claim a.slot(partial) == b.slot(partial)

  if a.awaited is some(first) and b.awaited is some(second) {
    candidates_match(first, second, chosen, a.past)
  }

  if a.place.argument() is some(first) and b.place.argument() is some(second) {
    candidates_match(first, second, chosen, a.past)
  }

  if a.place.scope is some(first) and b.place.scope is some(second) {
    words_match(first, second, chosen, partial)
    if read_word(first, partial) is some(split) and split.options.last() is some(last) {
      prove are_allowed(first, a.given, split.options)
        == are_allowed(second, a.given, split.options)
      if value_of(first, last) is some(one) and value_of(second, last) is some(other) {
        candidates_match(one, other, chosen, a.past)
      }
    }
  }
}

proof fn suggestion_matches(
  a: Line,
  b: Line,
  chosen: Option,
  partial: [u8],
  kind: Kind,
  word: Text,
) {
  require lines_match(a, b, chosen), a.slot(partial) == b.slot(partial)
  claim a.may_add(partial, word) == b.may_add(partial, word)
  claim a.may_suggest(partial, kind, word) == b.may_suggest(partial, kind, word)
    or (b.may_suggest(partial, kind, word)
      and partial.size == 0
      and kind == :option
      and chosen.names.has(word))

  subcommands_match(a.place, b.place, chosen, word.bytes)
}

pub proof fn marking_adds_just_names(
  before: Command,
  after: Command,
  chosen: Option,
  words: [Text],
  partial: [u8],
) {
  spec a = read_line(before, words)
  spec b = read_line(after, words)

  require is_marked(before, after, chosen)

  claim a.slot(partial) == b.slot(partial)
  claim every kind: Kind {
    every word: Text {
      a.may_add(partial, word) == b.may_add(partial, word)
        and (a.may_suggest(partial, kind, word) == b.may_suggest(partial, kind, word)
          or (b.may_suggest(partial, kind, word)
            and partial.size == 0
            and kind == :option
            and chosen.names.has(word)))
    }
  } by {
    suggestion_matches(a, b, chosen, partial, kind, word)
  }

  readings_match(before, after, chosen, words)
  slots_match(a, b, chosen, partial)
}
