// Laws about a description and the answers of `compile(…).complete(…)`. Those whose conditions
// are on the author's own records also check engine/spec/meaning.stet and calls.stet.
import ./engine/answer { Kind }
import ./engine/proofs/harm
import ./engine/proofs/laws
import ./engine/proofs/marking
import ./engine/source { read_output }
import ./engine/spec/meaning { are_same_paths, read_line, suggests }
import ./engine/spec/rules {
  breaks_no_group, ends_options, has_only_values, have_same_words, is_marked,
}
import ./tabwright { Command, Option, Source, compile }

// A word that an option consumes is never taken for a subcommand, or for anything else. Whatever it
// is, the same words are suggested from then on, apart from what a source may print.
pub proof fn a_value_changes_nothing(
  program: Command,
  words: List<Text>,
  others: List<Text>,
  at: Int,
  partial: Text,
) {
  require 0 <= at < words.size,
    others.size == words.size,
    others == words.with_item_at(at, others[at])
  require read_line(program, words[..at]).awaited is not none
  claim if compile(program) returns completer
      and completer.complete(words, partial) returns found
      and completer.complete(others, partial) returns other {
    have_same_words(found, other)
  }

  laws.values_are_skipped(program, words, others, at)
}

// An option of the program that takes a value consumes the next word, even if it ends a cluster.
pub proof fn a_cluster_awaits_its_value(
  program: Command,
  flag: Option,
  option: Option,
  cluster: Text,
  partial: Text,
) {
  require program.options.has(flag),
    flag.takes is :nothing,
    program.options.has(option),
    option.takes is :value(_)
  require cluster.size == 3,
    cluster[0] == '-',
    not program.options.any(each => each.names.has(cluster))
  require any name in flag.names { name.bytes == ['-', cluster[1]] }
  require any name in option.names { name.bytes == ['-', cluster[2]] }
  claim if compile(program) returns completer
      and completer.complete([cluster], partial) returns found {
    read_line(program, [cluster]).awaited is not none and has_only_values(found)
  }

  if compile(program) returns _ { laws.cluster_awaits(program, flag, option, cluster) }
}

// Once a line begins with an option of one of the program's groups, no other option of that group
// is suggested, under any name and below any subcommand. (A subcommand may reuse the name of one
// that isn't inherited.)
pub proof fn a_group_is_exclusive(
  program: Command,
  group: List<Text>,
  given: Option,
  rival: Option,
  words: List<Text>,
  partial: Text,
) {
  require program.exclusive.has(group), program.options.has(given), program.options.has(rival)
  require given != rival, rival.is_inherited
  require given.names.any(name => group.has(name)), rival.names.any(name => group.has(name))
  require words.size > 0, given.names.has(words[0])
  claim if compile(program) returns completer and completer.complete(words, partial) returns found {
    every suggestion in found.suggestions {
      not (suggestion.kind == :option and rival.names.has(suggestion.word))
    }
  }

  if compile(program) returns completer and completer.complete(words, partial) returns found {
    laws.rival_is_never_suggested(program, group, given, rival, words, partial.bytes, found)
  }
}

// No option is suggested after a -- that begins the line, or follows a word with no leading dash.
pub proof fn the_marker_ends_options(program: Command, words: List<Text>, at: Int, partial: Text) {
  require 0 <= at < words.size, words[at] == "--", at == 0 or not words[at - 1].starts_with("-")
  claim if compile(program) returns completer and completer.complete(words, partial) returns found {
    has_only_values(found)
  }

  prove ends_options(program, words, at)
}

// A source's output adds each word that was read from it and that could be a fixed choice here.
// Nothing else is added, and nothing is lost.
pub proof fn output_adds_just_its_words(
  program: Command,
  words: List<Text>,
  partial: Text,
  output: List<u8>,
) {
  spec line = read_line(program, words)

  claim if compile(program) returns completer
      and completer.complete(words, partial) returns found
      and read_output(output) returns printed
      and found.with_output(output) returns full {
    every kind: Kind {
      every word: Text {
        suggests(full, kind, word)
          == (line.may_suggest(partial.bytes, kind, word)
            or (kind == :value and line.adds(partial.bytes, printed, word)))
      }
    }
  }

  if compile(program) returns completer
      and completer.complete(words, partial) returns found
      and read_output(output) returns printed {
    harm.lines_stay_valid(program, words)
    harm.additions_are_right(line, partial.bytes, found, printed)
  }
}

// Whatever a source prints, no suggestion gives an excluded option. After the marker, or in place
// of an option's value, there are still only values.
pub proof fn no_output_breaks_a_rule(
  program: Command,
  words: List<Text>,
  partial: Text,
  output: List<u8>,
) {
  spec line = read_line(program, words)
  spec wants_value = line.awaited is not none
    or any at in 0..words.size { ends_options(program, words, at) }

  claim if compile(program) returns completer
      and completer.complete(words, partial) returns found
      and read_output(output) returns _
      and found.with_output(output) returns full {
    (every suggestion in full.suggestions { breaks_no_group(line, suggestion.word.bytes) })
      and if wants_value { has_only_values(full) }
  }

  if compile(program) returns completer
      and completer.complete(words, partial) returns found
      and read_output(output) returns printed
      and found.with_output(output) returns full {
    harm.lines_stay_valid(program, words)
    harm.additions_do_no_harm(line, partial.bytes, found, printed, full)
  }
}

// A source that names an option is passed just the word that was typed after it, whatever that is.
// But one that the source could take for an option of its own stops it from being run.
pub proof fn a_source_gets_what_was_typed(
  program: Command,
  option: Option,
  name: Text,
  source: Source,
  value: Text,
) {
  require program.options.has(option), option.takes is :value(_), option.names.has(name)
  require program.arguments.size > 0, program.arguments[0].source == source
  require source.arguments.size == 1,
    source.arguments[0].origin == :option(name),
    source.arguments[0].flag is none
  claim if compile(program) returns completer
      and completer.complete([name, value], "") returns found {
    if value.starts_with("-") {
      found.source is none
    } else {
      found.source is some(request)
        and request.program == source.program
        and request.arguments == [value]
    }
  }

  if compile(program) returns completer and completer.complete([name, value], "") returns found {
    laws.value_is_recalled(program, option, name, value)
    laws.one_word_is_passed(program, read_line(program, [name, value]), source, value, found)
  }
}

// Marking an option as required, at any depth, takes no suggestion away. It adds nothing but that
// option's names, and those only to an empty word. That holds whatever a source prints.
pub proof fn marking_adds_just_the_names(
  before: Command,
  after: Command,
  option: Option,
  words: List<Text>,
  partial: Text,
  output: List<u8>,
) {
  require is_marked(before, after, option)
  claim if compile(before) returns first
      and compile(after) returns second
      and first.complete(words, partial) returns plain
      and second.complete(words, partial) returns marked
      and read_output(output) returns _
      and plain.with_output(output) returns earlier
      and marked.with_output(output) returns later {
    are_same_paths(earlier.paths?.paths, later.paths?.paths)
      and (earlier.source is none) == (later.source is none)
      and every kind: Kind {
        every word: Text {
          suggests(earlier, kind, word) == suggests(later, kind, word)
            or (suggests(later, kind, word)
              and partial == ""
              and kind == :option
              and option.names.has(word))
        }
      }
  }

  marking.marking_adds_just_names(before, after, option, words, partial.bytes)
  output_adds_just_its_words(before, words, partial, output)
  output_adds_just_its_words(after, words, partial, output)
}

// A required option of the program is suggested under each of its names before anything is typed.
pub proof fn a_required_option_is_suggested(program: Command, option: Option, name: Text) {
  require program.options.has(option), option.is_required, option.names.has(name)
  claim if compile(program) returns completer and completer.complete([], "") returns found {
    suggests(found, :option, name)
  }
}
