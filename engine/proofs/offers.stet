// Shows that labeled tables offer what the description allows.
import ../answer { Answer, Kind }
import ../description { Command }
import ../spec/calls { Declared, Past }
import ../spec/labels {
  Label, are_different, are_labeled, has_choice, has_source_of, have_same_choices, implement,
  is_same_value, stands_for,
}
import ../spec/meaning {
  Candidates, Line, Slot, candidates_of, value_of, are_allowed, begins_some_name, are_same_paths,
  completes, has_name, is_allowed, is_owed, is_right, no_scope, option_named, read_line, read_word,
  start_of,
}
import ../spec/offers {
  are_unhidden, begins_a_name, candidates_in, has_owed, has_unhidden, hides, is_offer, offers,
  slot_at, wants_option,
}
import ../spec/walk { Position, reached, split_word }
import ../tables { Tables, ValueRow, are_sound }
import ./lines { Listing, are_marks_of, is_past_of, lines_are_tracked, options_are_read, tracks }

pub proof fn labeled_tables_implement(tables: Tables, labels: [Label], program: Command) {
  require are_sound(tables.states),
    are_labeled(tables.states, labels, tables.options, tables.values),
    labels.get(tables.start)?.place == start_of(program, no_scope())
  claim implement(tables, program)

  prove every words: List<Text> {
    every partial: Text {
      every found: Answer {
        if is_offer(found, tables, reached(tables, words), partial.bytes) {
          is_right(found, read_line(program, words), partial.bytes)
        }
      }
    }
  } by {
    lines_are_tracked(tables, labels, program, words)
    offer_is_right(
      tables,
      labels,
      reached(tables, words),
      read_line(program, words),
      partial.bytes,
      found,
    )
  }
}

spec fn is_at(tables: Tables, labels: [Label], at: Position, line: Line) -> Bool {
  are_sound(tables.states)
    and are_labeled(tables.states, labels, tables.options, tables.values)
    and tracks(at, line, labels, tables.values)
}

proof fn offer_is_right(
  tables: Tables,
  labels: [Label],
  at: Position,
  line: Line,
  partial: [u8],
  found: Answer,
) {
  require is_at(tables, labels, at, line), is_offer(found, tables, at, partial)
  claim is_right(found, line, partial)

  slots_are_right(tables, labels, at, line, partial)
  prove every kind: Kind {
    every word: Text {
      offers(tables, at, partial, kind, word) == line.may_suggest(partial, kind, word)
    }
  } by {
    words_are_right(tables, labels, at, line, partial, kind, word)
  }
}

proof fn words_are_right(
  tables: Tables,
  labels: [Label],
  at: Position,
  line: Line,
  partial: [u8],
  kind: Kind,
  word: Text,
) {
  require is_at(tables, labels, at, line)
  claim offers(tables, at, partial, kind, word) == line.may_suggest(partial, kind, word)

  spec state = tables.states[at.state]
  slots_are_right(tables, labels, at, line, partial)
  choices_are_right(slot_at(tables, at, partial), line.slot(partial), partial, word)
  if state.menu is some(menu) and line.place.scope is some(scope) {
    spec listing = Listing {
      ids: menu.options,
      rows: tables.options,
      values: tables.values,
      scope,
      marks: labels[at.state].marks,
    }

    options_are_wanted_alike(tables, labels, at, line, partial)
    names_are_right(listing, at.given, line.given, word)
  }
}

proof fn options_are_wanted_alike(
  tables: Tables,
  labels: [Label],
  at: Position,
  line: Line,
  partial: [u8],
) {
  require is_at(tables, labels, at, line), line.place.scope is not none
  claim wants_option(tables, at, partial) == line.place.wants_option(partial)

  spec state = tables.states[at.state]

  if state.menu is some(menu) and line.place.subcommands.first() is some(command) {
    prove has_name(command, command.name.bytes)
  }
}

spec fn are_same_slots(a: Slot?, b: Slot?) -> Bool {
  first = a else return b is none
  second = b
    else return first.at == 0
      and have_same_choices(first.value.choices, [])
      and first.value.paths is none
      and first.value.call is none
  first.at == second.at
    and first.is_guarded == second.is_guarded
    and are_alike(first.value, second.value)
}

spec fn are_alike(a: Candidates, b: Candidates) -> Bool {
  are_same_paths(a.paths, b.paths) and have_same_choices(a.choices, b.choices) and a.call == b.call
}

proof fn candidates_are_right(
  row: ValueRow,
  declared: Declared,
  marked: Past,
  past: Past,
  marks: [Size],
) {
  require is_same_value(row, declared.value), has_source_of(row, declared, marks)
  require is_past_of(marked, past, marks), are_different(marks)
  claim are_alike(candidates_in(row, marked), candidates_of(declared, past))
}

proof fn choices_are_right(a: Slot?, b: Slot?, partial: [u8], word: Text) {
  require are_same_slots(a, b)
  claim (a is some(first) and completes(first, partial, word))
    == (b is some(second) and completes(second, partial, word))

  if a is some(first) {
    spec choices = b?.value.choices else []
    prove every choice in first.value.choices {
      has_choice(first.value.choices, choice.word) and has_choice(choices, choice.word)
    }

    prove every choice in choices {
      has_choice(choices, choice.word) and has_choice(first.value.choices, choice.word)
    }
  }
}

proof fn slots_are_right(tables: Tables, labels: [Label], at: Position, line: Line, partial: [u8]) {
  require is_at(tables, labels, at, line)
  claim are_same_slots(slot_at(tables, at, partial), line.slot(partial))

  spec state = tables.states[at.state]
  prove stands_for(state, at.state, labels, tables.options, tables.values)
  spec marks = labels[at.state].marks
  if at.awaited is some(id) and line.awaited is some(declared) {
    candidates_are_right(tables.values[id], declared, at.past, line.past, marks)
  }

  if line.place.argument() is some(declared) {
    candidates_are_right(tables.values[state.value], declared, at.past, line.past, marks)
  }

  if state.menu is some(menu) and line.place.scope is some(scope) {
    spec listing = Listing {
      ids: menu.options,
      rows: tables.options,
      values: tables.values,
      scope,
      marks: labels[at.state].marks,
    }

    options_are_wanted_alike(tables, labels, at, line, partial)
    names_are_begun_alike(listing, partial)
    options_are_read(listing, partial)
    if split_word(tables.options, menu.options, partial) is some(first)
        and read_word(scope, partial) is some(second) {
      clusters_are_hidden_alike(listing, at.given, line.given, first.options, second.options)
      if first.options.last() is some(id)
          and second.options.last() is some(option)
          and tables.options[id].value is some(value)
          and value_of(scope, option) is some(declared) {
        candidates_are_right(tables.values[value], declared, at.past, line.past, marks)
      }
    }
  }
}

proof fn names_are_begun_alike(listing: Listing, partial: [u8]) {
  require listing.is_right()
  claim begins_a_name(listing.rows, listing.ids, partial)
    == begins_some_name(listing.scope, partial)
}

proof fn names_are_right(listing: Listing, marks: [Int], given: [Int], word: Text) {
  require listing.is_right(), are_marks_of(marks, given, listing.marks)
  claim has_unhidden(listing.rows, listing.ids, marks, word)
    == (option_named(listing.scope, word.bytes) is some(option)
      and is_allowed(listing.scope, given, option))
  claim has_owed(listing.rows, listing.ids, marks, word)
    == (option_named(listing.scope, word.bytes) is some(option)
      and is_owed(listing.scope, given, option)
      and is_allowed(listing.scope, given, option))

  prove every id in listing.ids {
    every option in 0..listing.marks.size {
      if listing.pairs(id, option) {
        option_named(listing.scope, listing.rows[id].word.bytes) == option
          and marks.has(listing.rows[id].mark) == given.has(option)
          and hides(marks, listing.rows[id]) == not is_allowed(listing.scope, given, option)
      }
    }
  }
}

proof fn clusters_are_hidden_alike(
  listing: Listing,
  marks: [Int],
  given: [Int],
  ids: [Int],
  options: [Int],
) {
  require are_marks_of(marks, given, listing.marks), listing.pairs_all(ids, options)
  claim are_unhidden(listing.rows, ids, marks) == are_allowed(listing.scope, given, options)
}
