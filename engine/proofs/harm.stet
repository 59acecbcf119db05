// Shows that an answer which is right by the description does no harm.
import ../answer { Answer, Kind, adds }
import ../description { Choice, Command }
import ../spec/meaning {
  Line, Place, Scope, Split, begins_some_name, is_called, is_right, no_scope, option_named,
  read_letters, read_line, read_word, suggests, value_of,
}
import ../spec/rules { breaks_no_group, ends_options, has_only_values }
import ../spec/valid { has_clear_names, has_dashed_name, is_valid, reads_as_option }

pub spec fn is_valid_place(place: Place) -> Bool {
  scope = place.scope else return true
  has_clear_names(scope) and every command in place.subcommands { is_valid(command, scope) }
}

pub proof fn lines_stay_valid(program: Command, words: [Text]) {
  require is_valid(program, no_scope())
  claim is_valid_place(read_line(program, words).place)

  if words.size > 0 { lines_stay_valid(program, words[..words.size - 1]) }
}

pub proof fn suggestions_break_no_group(
  program: Command,
  words: [Text],
  partial: [u8],
  found: Answer,
) {
  require is_valid(program, no_scope()), is_right(found, read_line(program, words), partial)
  claim every suggestion in found.suggestions {
    breaks_no_group(read_line(program, words), suggestion.word.bytes)
  } by {
    word_breaks_no_group(read_line(program, words), partial, suggestion.kind, suggestion.word)
  }

  lines_stay_valid(program, words)
}

proof fn word_breaks_no_group(line: Line, partial: [u8], kind: Kind, word: Text) {
  require is_valid_place(line.place),
    line.may_suggest(partial, kind, word) or (kind == :value and line.may_add(partial, word))
  claim breaks_no_group(line, word.bytes)

  if line.awaited is none and line.place.scope is some(scope) {
    match kind {
      :subcommand => prove word.bytes.first() != '-' by {
        prove every command in line.place.subcommands {
          is_valid(command, scope) and not has_dashed_name(command)
        }
      }
      :option => if option_named(scope, word.bytes) is some(option) {
        name_is_read(scope, option, word.bytes)
      }
      :value => if line.place.wants_option(partial) {
        longer_value_is_read_alike(scope, partial, word)
      }
    }
  }
}

pub proof fn name_is_read(scope: Scope, option: Int, name: [u8]) {
  require has_clear_names(scope), is_called(scope, option, name)
  claim reads_as_option(name)
    and read_word(scope, name) == (Split { options: [option], value_at: none })
}

// Typing more of an attached value can't turn the word into another option.
proof fn longer_value_is_read_alike(scope: Scope, partial: [u8], word: Text) {
  require read_word(scope, partial)?.value_at is not none,
    not begins_some_name(scope, partial),
    word.bytes.starts_with(partial)
  claim read_word(scope, word.bytes) == read_word(scope, partial)

  if read_letters(scope, partial, [])?.value_at is not none {
    longer_cluster_is_read_alike(scope, partial, word.bytes, [])
  }
}

proof fn longer_cluster_is_read_alike(scope: Scope, partial: [u8], word: [u8], before: [Int]) {
  require read_letters(scope, partial, before)?.value_at is not none, word.starts_with(partial)
  claim read_letters(scope, word, before) == read_letters(scope, partial, before)
  decreases partial.size - before.size

  if partial.get(before.size + 1) is some(letter)
      and option_named(scope, ['-', letter]) is some(option)
      and value_of(scope, option) is none {
    longer_cluster_is_read_alike(scope, partial, word, before + [option])
  }
}

pub proof fn only_values_follow_the_marker(
  program: Command,
  words: [Text],
  at: Int,
  partial: [u8],
  found: Answer,
) {
  require ends_options(program, words, at), is_right(found, read_line(program, words), partial)
  claim has_only_values(found)

  scope_stays_ended(program, words, at)
  prove every suggestion in found.suggestions { suggests(found, suggestion.kind, suggestion.word) }
}

proof fn scope_stays_ended(program: Command, words: [Text], at: Int) {
  require ends_options(program, words, at)
  claim read_line(program, words).place.scope is none and read_line(program, words).awaited is none
  decreases words.size

  if at < words.size - 1 { scope_stays_ended(program, words[..words.size - 1], at) }
}

pub proof fn only_values_are_awaited(line: Line, partial: [u8], found: Answer) {
  require line.awaited is not none, is_right(found, line, partial)
  claim has_only_values(found)

  prove every suggestion in found.suggestions { suggests(found, suggestion.kind, suggestion.word) }
}

pub proof fn additions_are_right(line: Line, partial: [u8], found: Answer, printed: [Choice]) {
  require is_valid_place(line.place), is_right(found, line, partial)
  claim every word: Text {
    (suggests(found, :value, word) or adds(found, printed, word))
      == (line.may_suggest(partial, :value, word) or line.adds(partial, printed, word))
  } by {
    addition_is_right(line, partial, found, printed, word)
  }
}

proof fn addition_is_right(
  line: Line,
  partial: [u8],
  found: Answer,
  printed: [Choice],
  word: Text,
) {
  require is_valid_place(line.place), is_right(found, line, partial)
  claim adds(found, printed, word)
    == (line.adds(partial, printed, word) and not suggests(found, :value, word))

  // A required option may be there too, but a source's word can't have its dash.
  if found.source is some(request) and suggests(found, :option, word) {
    prove request.is_guarded and word.bytes.first() == '-'
  }
}

pub proof fn additions_do_no_harm(
  line: Line,
  partial: [u8],
  found: Answer,
  printed: [Choice],
  full: Answer,
) {
  require is_valid_place(line.place), is_right(found, line, partial)
  require full.paths == found.paths, full.source == found.source
  require every kind: Kind {
    every word: Text {
      suggests(full, kind, word)
        == (suggests(found, kind, word) or (kind == :value and adds(found, printed, word)))
    }
  }

  claim every suggestion in full.suggestions { breaks_no_group(line, suggestion.word.bytes) } by {
    word_breaks_no_group(line, partial, suggestion.kind, suggestion.word)
  }

  claim if has_only_values(found) { has_only_values(full) }

  prove every suggestion in full.suggestions { suggests(full, suggestion.kind, suggestion.word) }
}
