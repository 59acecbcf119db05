// Shows that a line leads to corresponding states before and after merging, which answer alike.
part of merge

// Whether `merged` has a state that stands for each of the old ones, the start included.
spec fn is_image(tables: Tables, merged: Tables, new_ids: [Size]) -> Bool {
  are_sound(tables.states)
    and are_sound(merged.states)
    and merged.options == tables.options
    and merged.values == tables.values
    and new_ids.size == tables.states.size
    and new_ids[dead_end] == dead_end
    and new_ids.get(tables.start) == merged.start
    and every id, state in tables.states { is_kept(state, id, merged.states, new_ids) }
}

spec fn corresponds(before: Position, after: Position, new_ids: [Size]) -> Bool {
  new_ids.get(before.state) is some(id) and after == (Position { ..before, state: id })
}

proof fn steps_are_kept(
  tables: Tables,
  merged: Tables,
  new_ids: [Size],
  before: Position,
  after: Position,
  word: [u8],
) {
  require is_image(tables, merged, new_ids), corresponds(before, after, new_ids)
  claim corresponds(after_word(tables, before, word), after_word(merged, after, word), new_ids)
}

proof fn lines_are_kept(tables: Tables, merged: Tables, new_ids: [Size], words: [Text]) {
  require is_image(tables, merged, new_ids)
  claim corresponds(reached(tables, words), reached(merged, words), new_ids)

  if words.last() is some(last) {
    spec earlier = words[..words.size - 1]
    lines_are_kept(tables, merged, new_ids, earlier)
    steps_are_kept(
      tables,
      merged,
      new_ids,
      reached(tables, earlier),
      reached(merged, earlier),
      last.bytes,
    )
  }
}

proof fn offer_is_kept(
  tables: Tables,
  merged: Tables,
  new_ids: [Size],
  before: Position,
  after: Position,
  partial: [u8],
  found: Answer,
) {
  require is_image(tables, merged, new_ids), corresponds(before, after, new_ids)
  claim is_offer(found, tables, before, partial) == is_offer(found, merged, after, partial)
}

proof fn offers_are_kept(tables: Tables, merged: Tables, new_ids: [Size]) {
  require is_image(tables, merged, new_ids)
  claim offer_the_same(tables, merged)

  prove every words: List<Text> {
    every partial: Text {
      every found: Answer {
        is_offer(found, tables, reached(tables, words), partial.bytes)
          == is_offer(found, merged, reached(merged, words), partial.bytes)
      }
    }
  } by {
    lines_are_kept(tables, merged, new_ids, words)
    offer_is_kept(
      tables,
      merged,
      new_ids,
      reached(tables, words),
      reached(merged, words),
      partial.bytes,
      found,
    )
  }
}

proof fn answers_are_kept(
  tables: Tables,
  merged: Tables,
  new_ids: [Size],
  words: List<Text>,
  partial: Text,
) {
  require is_image(tables, merged, new_ids)
  claim if answer(tables, words, partial) returns before
      and answer(merged, words, partial) returns after {
    before == after
  }

  lines_are_kept(tables, merged, new_ids, words)
  if tables.states.get(reached(tables, words).state) is some(state)
      and state.menu is some(menu)
      and merged.states.get(reached(merged, words).state)?.menu is some(new_menu) {
    targets_are_ignored(menu.subcommands, new_menu.subcommands, partial)
  }
}
