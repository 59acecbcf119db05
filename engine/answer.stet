// Answers a completion request from the tables.

part proofs/answer

import ./cursor { Cursor, Earlier, follow, past_of, position_of, read_options }
import ./description { Choice, Paths }
import ./source { arguments_for, read_output }
import ./spec/meaning { Slot, asks_for_source, completes, suggests }
import ./spec/offers {
  are_unhidden, asks_for_paths, attached_slot, begins_a_name, candidates_in, has_owed,
  has_subcommand, has_unhidden, is_offer, is_taken,
}
import ./spec/walk { marks_of, reached }
import ./tables { Menu, OptionRow, Subcommand, Tables, dead_end, ValueRow }

// `paths` is there if names from the disk may come next too, which only the shell looks up.
// `source` is there if Tab would run a program for more choices.
pub data Answer {
  suggestions: List<Suggestion> = [],
  paths: PathRequest? = none,
  source: SourceRequest? = none,
}

// `word` replaces all of the partly typed word. It isn't quoted.
pub data Suggestion { word: Text, description: Text, kind: Kind }

pub type Kind = subcommand | option | value

// Asks for the paths that begin with `prefix`. `lead` is what comes before the path in the same
// word, such as "--output=".
pub data PathRequest { lead: Text, prefix: Text, paths: Paths }

// The program that Tab would run, and which of its words would fit. `lead` and `prefix` are as in a
// PathRequest. `is_guarded` is true where a word that begins with - would be read as an option.
pub data SourceRequest {
  program: Text,
  arguments: List<Text>,
  time_limit: Duration,
  lead: Text,
  prefix: Text,
  is_guarded: Bool,
}

pub fn Answer.words(self) -> List<Text> { @suggestions.map(suggestion => suggestion.word) }

// Returns what the script would suggest if the source printed this, and didn't fail. With no source
// to run, the output is ignored.
pub fn Answer.with_output(self, output: [u8]) -> Answer {
  claim result.paths == @paths and result.source == @source

  // Nothing is lost, and what's added is each printed word that fits and isn't there already.
  claim every kind: Kind {
    every word: Text {
      suggests(result, kind, word)
        == (suggests(self, kind, word)
          or (kind == :value and adds(self, read_output(output), word)))
    }
  }

  request = @source else return self
  var suggestions = copy @suggestions, taken = Set.of(@words())
  choices = read_output(output)
  for at, choice in choices {
    invariant every kind: Kind {
      every word: Text {
        suggestions.any(each => each.kind == kind and each.word == word)
          == (suggests(self, kind, word) or (kind == :value and adds(self, choices[..at], word)))
      }
    }

    invariant every word: Text {
      taken.has(word) == (has_word(self, word) or adds(self, choices[..at], word))
    }

    word = request.lead + choice.word
    if request.fits(choice.word) and not taken.has(word) {
      taken.add(word)
      suggestions.push(Suggestion { word, description: choice.description, kind: :value })
    }
  }

  suggestions.sort_by(each => (Int(each.kind), each.word[..]))
  Answer { suggestions, paths: @paths, source: @source }
}

fn SourceRequest.fits(self, word: Str) -> Bool {
  word.starts_with(@prefix) and not (@is_guarded and word.starts_with("-"))
}

pub fn answer(tables: Tables, words: [Text], partial: Str) -> Answer {
  // The claims on `complete` say what follows from this for a description and its users.
  claim is_offer(result, tables, reached(tables, words), partial.bytes)

  suggest(tables, follow(tables, words), partial)
}

fn suggest(tables: Tables, cursor: Cursor, partial: Str) -> Answer {
  claim is_offer(result, tables, position_of(cursor), partial.bytes)

  if cursor.awaited is some(value) {
    return suggest_value(tables.values[value], cursor.earlier, "", partial)
  }

  state = tables.states[cursor.state]
  argument = tables.values[state.value]
  menu = state.menu else return suggest_value(argument, cursor.earlier, "", partial)

  // Options wait for a dash, unless they're all that can come here.
  has_only_options = menu.subcommands.is_empty() and state.next == dead_end
  if partial.starts_with("-") or has_only_options {
    return suggest_option(
      tables.options, tables.values, menu.options, cursor.given, cursor.earlier, partial,
    )
  }

  required = suggest_required(tables.options, menu.options, cursor.given, partial)
  suggest_without_dash(menu, required, argument, cursor.earlier, partial)
}

// A required option needs no dash on an empty word, until it has been given or excluded.
fn suggest_required(
  rows: [OptionRow],
  ids: [Size],
  given: [Size],
  partial: Str,
) -> List<Suggestion> {
  claim every each in result { each.kind == :option }
  claim every word: Text {
    result.any(each => each.word == word)
      == (partial.size == 0 and has_owed(rows, ids, given, word))
  }

  if not partial.is_empty() { return [] }
  ids
    .filter(id => is_still_required(rows[id], given))
    .map(id => Suggestion { word: rows[id].word, description: rows[id].description, kind: :option })
}

fn is_still_required(row: OptionRow, given: [Size]) -> Bool {
  row.is_required and not given.has(row.mark) and not is_hidden(row, given)
}

fn suggest_option(
  rows: [OptionRow],
  values: [ValueRow],
  ids: [Size],
  given: List<Size>,
  earlier: Earlier,
  partial: Str,
) -> Answer {
  claim if begins_a_name(rows, ids, partial.bytes) {
    result.paths is none and result.source is none and every kind: Kind {
      every word: Text {
        suggests(result, kind, word)
          == (kind == :option
            and word.starts_with(partial)
            and has_unhidden(rows, ids, given, word))
      }
    }
  } else {
    fills(
      result,
      attached_slot(rows, values, ids, given, past_of(earlier), partial.bytes),
      partial.bytes,
    )
  }

  // Names come first. Otherwise -n with the value "ame" could be suggested, and be read as -name.
  named = ids.map(id => rows[id]).filter(row => row.word.starts_with(partial))
  if named.is_empty() {
    return suggest_attached_value(rows, values, ids, given, earlier, partial)
  }

  Answer {
    suggestions: named
      .filter(row => not is_hidden(row, given))
      .map(row => Suggestion { word: row.word, description: row.description, kind: :option }),
  }
}

// Completes the value in a word such as --format=j or -fj.
fn suggest_attached_value(
  rows: [OptionRow],
  values: [ValueRow],
  ids: [Size],
  given: List<Size>,
  earlier: Earlier,
  partial: Str,
) -> Answer {
  claim fills(
    result,
    attached_slot(rows, values, ids, given, past_of(earlier), partial.bytes),
    partial.bytes,
  )

  reading = read_options(rows, ids, partial) else return Answer {}
  :attached(value, at) = reading.ending else return Answer {}
  if has_hidden(rows, reading.options, given) { return Answer {} }
  suggest_value(values[value], earlier, partial[..at], partial[at..])
}

// A suggestion repeats the word's options, so each has to be allowed after those before it.
fn has_hidden(rows: [OptionRow], ids: [Size], given: List<Size>) -> Bool {
  claim result == not are_unhidden(rows, ids, given)

  var marks = copy given
  for done, id in ids {
    invariant marks == given + marks_of(rows, ids[..done])

    if is_hidden(rows[id], marks) { return true }
    marks.push(rows[id].mark)
  }

  false
}

fn is_hidden(row: OptionRow, given: [Size]) -> Bool { row.hidden_by.any(mark => given.has(mark)) }

// A word with no dash may become a subcommand, a required option or an argument.
fn suggest_without_dash(
  menu: Menu,
  required: [Suggestion],
  argument: ValueRow,
  earlier: Earlier,
  partial: Str,
) -> Answer {
  spec slot = Slot { value: candidates_in(argument, past_of(earlier)), at: 0, is_guarded: true }

  proved require every each in required { each.kind == :option }

  claim asks_for_paths(result, slot, partial.bytes) and asks_for_source(result, slot, partial.bytes)
  claim every word: Text {
    suggests(result, :option, word) == required.any(each => each.word == word)
      and suggests(result, :subcommand, word)
        == (word.starts_with(partial) and has_subcommand(menu, word))
      and suggests(result, :value, word)
        == (word.starts_with(partial)
          and completes(slot, partial.bytes, word)
          and not is_taken(menu, word))
  }

  subcommands = suggest_subcommands(menu.subcommands, partial)
  assemble_answer(subcommands, required, argument, earlier, partial)
}

fn suggest_subcommands(subcommands: [Subcommand], partial: Str) -> List<Suggestion> {
  subcommands
    .filter(each => each.word.starts_with(partial))
    .map(each => Suggestion { word: each.word, description: each.description, kind: :subcommand })
}

// Puts the subcommands, the required options and the argument's choices in that order. A choice is
// left out if it would be read as an option or as a subcommand.
fn assemble_answer(
  take subcommands: List<Suggestion>,
  required: [Suggestion],
  argument: ValueRow,
  earlier: Earlier,
  partial: Str,
) -> Answer {
  values = suggest_value(argument, earlier, "", partial)
  choices = values.suggestions.filter(choice => {
    not choice.word.starts_with("-") and not subcommands.any(each => each.word == choice.word)
  })

  source = values.source.map(request => SourceRequest { ..request, is_guarded: true })
  Answer { suggestions: subcommands + required + choices, paths: values.paths, source }
}

fn suggest_value(value: ValueRow, earlier: Earlier, lead: Str, prefix: Str) -> Answer {
  claim fills(
    result,
    Slot { value: candidates_in(value, past_of(earlier)), at: lead.size },
    lead.bytes + prefix.bytes,
  )

  suggestions = value.choices
    .filter(each => each.word.starts_with(prefix))
    .map(each => Suggestion { word: lead + each.word, description: each.description, kind: :value })

  Answer {
    suggestions,
    paths: value.paths.map(paths => PathRequest { lead, prefix, paths }),
    source: ask_source(value, earlier, lead, prefix),
  }
}

fn ask_source(value: ValueRow, earlier: Earlier, lead: Str, prefix: Str) -> SourceRequest? {
  source = try value.source
  arguments = try arguments_for(source.arguments, earlier, prefix)
  SourceRequest {
    program: source.program,
    arguments,
    time_limit: source.time_limit,
    lead,
    prefix,
    is_guarded: false,
  }
}

// Whether the answer has the slot's choices, paths and source that fit the partial word, and
// nothing else.
spec fn fills(found: Answer, slot: Slot?, partial: [u8]) -> Bool {
  asks_for_paths(found, slot, partial)
    and asks_for_source(found, slot, partial)
    and every kind: Kind {
      every word: Text {
        suggests(found, kind, word)
          == (kind == :value
            and word.bytes.starts_with(partial)
            and slot is some(each)
            and completes(each, partial, word))
      }
    }
}

pub spec fn has_word(found: Answer, word: Text) -> Bool {
  any suggestion in found.suggestions { suggestion.word == word }
}

// Whether one of a source's choices adds this word to the answer.
pub spec fn adds(found: Answer, choices: [Choice], word: Text) -> Bool {
  found.source is some(request) and not has_word(found, word) and any choice in choices {
    word.bytes == request.lead.bytes + choice.word.bytes
      and choice.word.starts_with(request.prefix)
      and not (request.is_guarded and choice.word.starts_with("-"))
  }
}
