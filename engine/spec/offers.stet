// Says what the tables offer at a position. answer.stet is proved to suggest just that.
import ../answer { Answer, Kind }
import ../tables { ArgumentRow, Menu, OptionRow, OriginRow, Tables, dead_end, ValueRow }
import ./calls { Call, Part, Past, Word }
import ./meaning { Candidates, Slot, asks_for_source, completes, suggests }
import ./walk { Position, marks_of, split_word }

// Whether the answer has the words that the tables offer and no others, and asks for their paths
// and source.
pub spec fn is_offer(found: Answer, tables: Tables, at: Position, partial: [u8]) -> Bool {
  asks_for_paths(found, slot_at(tables, at, partial), partial)
    and asks_for_source(found, slot_at(tables, at, partial), partial)
    and every kind: Kind {
      every word: Text {
        suggests(found, kind, word) == offers(tables, at, partial, kind, word)
      }
    }
}

pub spec fn offers(tables: Tables, at: Position, partial: [u8], kind: Kind, word: Text) -> Bool {
  word.bytes.starts_with(partial) and match kind {
    :subcommand => menu_at(tables, at) is some(menu)
      and not wants_option(tables, at, partial)
      and has_subcommand(menu, word)
    :option => menu_at(tables, at) is some(menu)
      and if wants_option(tables, at, partial) {
        has_unhidden(tables.options, menu.options, at.given, word)
      } else {
        partial.size == 0 and has_owed(tables.options, menu.options, at.given, word)
      }
    :value => slot_at(tables, at, partial) is some(slot)
      and completes(slot, partial, word)
      and not (slot.is_guarded and is_taken(menu_at(tables, at), word))
  }
}

pub spec fn asks_for_paths(found: Answer, slot: Slot?, partial: [u8]) -> Bool {
  request = found.paths else return slot?.value.paths is none
  slot is some(each)
    and each.value.paths == request.paths
    and request.lead.size == each.at
    and request.lead.bytes + request.prefix.bytes == partial
}

pub spec fn slot_at(tables: Tables, at: Position, partial: [u8]) -> Slot? {
  if at.awaited is some(id) {
    return Slot { value: candidates_in(try tables.values.get(id), at.past), at: 0 }
  }

  state = try tables.states.get(at.state)
  if state.menu is some(menu) and wants_option(tables, at, partial) {
    if begins_a_name(tables.options, menu.options, partial) { return none }
    return attached_slot(tables.options, tables.values, menu.options, at.given, at.past, partial)
  }

  Slot {
    value: candidates_in(try tables.values.get(state.value), at.past),
    at: 0,
    is_guarded: state.menu is not none,
  }
}

pub spec fn candidates_in(row: ValueRow, past: Past) -> Candidates {
  Candidates { choices: row.choices, paths: row.paths, call: call_in(row, past) }
}

pub spec fn call_in(row: ValueRow, past: Past) -> Call? {
  source = try row.source
  Call {
    program: source.program,
    time_limit: source.time_limit,
    parts: parts_in(source.arguments, past),
  }
}

pub spec fn parts_in(rows: [ArgumentRow], past: Past) -> [Part] {
  rows.map(row => Part { word: word_in(row.origin, past), flag: row.flag })
}

pub spec fn word_in(origin: OriginRow, past: Past) -> Word {
  match origin {
    :fixed(word) => :fixed(word.bytes)
    :option(mark) => past.last_value(mark)
    :argument(position) => past.argument(position)
    :typed => :typed
  }
}

// The value in a word such as --format=j or -fj, unless one of the word's options is hidden.
pub spec fn attached_slot(
  rows: [OptionRow],
  values: [ValueRow],
  ids: [Size],
  given: [Int],
  past: Past,
  partial: [u8],
) -> Slot? {
  split = try split_word(rows, ids, partial)
  if not are_unhidden(rows, split.options, given) { return none }
  last = try rows.get(try split.options.last())
  Slot { value: candidates_in(try values.get(try last.value), past), at: try split.value_at }
}

// Whether each of a word's options is hidden neither by the marks nor by those before it.
pub spec fn are_unhidden(rows: [OptionRow], ids: [Int], given: [Int]) -> Bool {
  every at, id in ids {
    rows.get(id) is some(row) and not hides(given + marks_of(rows, ids[..at]), row)
  }
}

pub spec fn hides(given: [Int], row: OptionRow) -> Bool {
  any mark in row.hidden_by { given.has(mark) }
}

pub spec fn menu_at(tables: Tables, at: Position) -> Menu? {
  if at.awaited is none { tables.states.get(at.state)?.menu } else { none }
}

pub spec fn wants_option(tables: Tables, at: Position, partial: [u8]) -> Bool {
  partial.first() == '-'
    or (tables.states.get(at.state) is some(state)
      and state.next == dead_end
      and state.menu is some(menu)
      and menu.subcommands.size == 0)
}

pub spec fn begins_a_name(rows: [OptionRow], ids: [Size], partial: [u8]) -> Bool {
  any id in ids {
    rows.get(id) is some(row) and row.word.bytes.starts_with(partial)
  }
}

pub spec fn has_unhidden(rows: [OptionRow], ids: [Size], given: [Int], word: Text) -> Bool {
  any id in ids {
    rows.get(id) is some(row) and row.word == word and not hides(given, row)
  }
}

// Whether the word names a required option that's neither given nor hidden.
pub spec fn has_owed(rows: [OptionRow], ids: [Size], given: [Int], word: Text) -> Bool {
  any id in ids {
    rows.get(id) is some(row)
      and row.word == word
      and row.is_required
      and not given.has(row.mark)
      and not hides(given, row)
  }
}

pub spec fn has_subcommand(menu: Menu, word: Text) -> Bool {
  any subcommand in menu.subcommands { subcommand.word == word }
}

pub spec fn is_taken(menu: Menu?, word: Text) -> Bool {
  word.bytes.first() == '-' or (menu is some(each) and has_subcommand(each, word))
}
