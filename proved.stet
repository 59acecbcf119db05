// Laws about a description and the answers of `compile(…).complete(…)`. The conditions of the last
// three are on the author's own records, so they also check engine/spec/meaning.stet.
import ./engine/proofs/laws
import ./engine/spec/meaning { read_line }
import ./engine/spec/rules { ends_options, has_only_values, have_same_words }
import ./tabwright { Command, Option, compile }

// A word that an option consumes is never taken for a subcommand, or for anything else. Whatever it
// is, the same words are suggested from then on.
pub proof fn a_value_changes_nothing(
  program: Command,
  words: List<Text>,
  others: List<Text>,
  at: Int,
  partial: Text,
) {
  require 0 <= at < words.size,
    others.size == words.size,
    others == words.with_item_at(at, others[at])
  require read_line(program, words[..at]).awaited is not none
  claim if compile(program) returns completer
      and completer.complete(words, partial) returns found
      and completer.complete(others, partial) returns other {
    have_same_words(found, other)
  }

  laws.values_are_skipped(program, words, others, at)
}

// An option of the program that takes a value consumes the next word, even if it ends a cluster.
pub proof fn a_cluster_awaits_its_value(
  program: Command,
  flag: Option,
  option: Option,
  cluster: Text,
  partial: Text,
) {
  require program.options.has(flag),
    flag.takes is :nothing,
    program.options.has(option),
    option.takes is :value(_)
  require cluster.size == 3,
    cluster[0] == '-',
    not program.options.any(each => each.names.has(cluster))
  require any name in flag.names { name.bytes == ['-', cluster[1]] }
  require any name in option.names { name.bytes == ['-', cluster[2]] }
  claim if compile(program) returns completer
      and completer.complete([cluster], partial) returns found {
    read_line(program, [cluster]).awaited is not none and has_only_values(found)
  }

  if compile(program) returns _ { laws.cluster_awaits(program, flag, option, cluster) }
}

// Once a line begins with an option of one of the program's groups, no other option of that group
// is suggested, under any name and below any subcommand. (A subcommand may reuse the name of one
// that isn't inherited.)
pub proof fn a_group_is_exclusive(
  program: Command,
  group: List<Text>,
  given: Option,
  rival: Option,
  words: List<Text>,
  partial: Text,
) {
  require program.exclusive.has(group), program.options.has(given), program.options.has(rival)
  require given != rival, rival.is_inherited
  require given.names.any(name => group.has(name)), rival.names.any(name => group.has(name))
  require words.size > 0, given.names.has(words[0])
  claim if compile(program) returns completer and completer.complete(words, partial) returns found {
    every suggestion in found.suggestions {
      not (suggestion.kind == :option and rival.names.has(suggestion.word))
    }
  }

  if compile(program) returns completer and completer.complete(words, partial) returns found {
    laws.rival_is_never_suggested(program, group, given, rival, words, partial.bytes, found)
  }
}

// No option is suggested after a -- that begins the line, or follows a word with no leading dash.
pub proof fn the_marker_ends_options(program: Command, words: List<Text>, at: Int, partial: Text) {
  require 0 <= at < words.size, words[at] == "--", at == 0 or not words[at - 1].starts_with("-")
  claim if compile(program) returns completer and completer.complete(words, partial) returns found {
    has_only_values(found)
  }

  prove ends_options(program, words, at)
}
