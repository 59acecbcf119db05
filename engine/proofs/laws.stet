// The steps of the laws in proved.stet.
import ../answer { Answer }
import ../description { Command, Option, Source }
import ../spec/calls { Part, nearest_named, word_for }
import ../spec/meaning {
  Line, Scope, is_called, is_right, no_scope, option_named, read_letters, read_line, scope_of,
  start_of, suggests,
}
import ../spec/valid { is_valid }
import ./harm { lines_stay_valid, name_is_read }
import ./lines { a_name_has_one_option }

pub proof fn values_are_skipped(program: Command, words: [Text], others: [Text], at: Int) {
  require 0 <= at < words.size,
    others.size == words.size,
    others == words.with_item_at(at, others[at])
  require read_line(program, words[..at]).awaited is not none
  claim read_line(program, words)
    == (Line { ..read_line(program, others), past: read_line(program, words).past })
  decreases words.size

  if at < words.size - 1 {
    values_are_skipped(program, words[..words.size - 1], others[..words.size - 1], at)
  }
}

pub proof fn cluster_awaits(program: Command, flag: Option, option: Option, cluster: Text) {
  require is_valid(program, no_scope())
  require program.options.has(flag),
    flag.takes is :nothing,
    program.options.has(option),
    option.takes is :value(_)
  require cluster.size == 3,
    cluster[0] == '-',
    not program.options.any(each => each.names.has(cluster))
  require any name in flag.names { name.bytes == ['-', cluster[1]] }
  require any name in option.names { name.bytes == ['-', cluster[2]] }
  claim read_line(program, [cluster]).awaited is not none

  spec scope = scope_of(program, no_scope())
  if program.options.find(flag) is some(first) and program.options.find(option) is some(second) {
    name_is_read(scope, first, ['-', cluster[1]])
    name_is_read(scope, second, ['-', cluster[2]])
    a_name_has_one_option(scope, first, ['-', cluster[1]])
    prove cluster.bytes.cut('=').0 == cluster.bytes and option_named(scope, cluster.bytes) is none
    prove read_letters(scope, cluster.bytes, [])
      == read_letters(scope, cluster.bytes, [first, second])
  }
}

// Whether the line has given the option, and still has the program's options and groups.
spec fn remembers(line: Line, top: Scope, option: Int) -> Bool {
  line.given.has(option)
    and if line.place.scope is some(scope) {
      top.options.is_prefix_of(scope.options) and top.groups.is_prefix_of(scope.groups)
    }
}

proof fn first_option_is_remembered(program: Command, words: [Text], option: Int) {
  require is_valid(program, no_scope()),
    words.size > 0,
    is_called(scope_of(program, no_scope()), option, words[0].bytes)
  claim remembers(read_line(program, words), scope_of(program, no_scope()), option)

  if words.size == 1 {
    name_is_read(scope_of(program, no_scope()), option, words[0].bytes)
  } else {
    first_option_is_remembered(program, words[..words.size - 1], option)
  }
}

pub proof fn rival_is_never_suggested(
  program: Command,
  group: List<Text>,
  given: Option,
  rival: Option,
  words: [Text],
  partial: [u8],
  found: Answer,
) {
  require is_valid(program, no_scope()), is_right(found, read_line(program, words), partial)
  require program.exclusive.has(group), program.options.has(given), program.options.has(rival)
  require given != rival, rival.is_inherited
  require given.names.any(name => group.has(name)), rival.names.any(name => group.has(name))
  require words.size > 0, given.names.has(words[0])
  claim every word in rival.names { not suggests(found, :option, word) }

  spec top = scope_of(program, no_scope())
  if program.options.find(given) is some(first)
      and program.options.find(rival) is some(second)
      and program.exclusive.find(group) is some(at) {
    first_option_is_remembered(program, words, first)
    lines_stay_valid(program, words)
    prove top.groups[at].has(first) and top.groups[at].has(second)
    if read_line(program, words).place.scope is some(scope) {
      prove scope.groups[at] == top.groups[at]
      prove every word in rival.names { option_named(scope, word.bytes) == second } by {
        a_name_has_one_option(scope, second, word.bytes)
      }
    }
  }
}

pub proof fn value_is_recalled(program: Command, option: Option, name: Text, value: Text) {
  spec line = read_line(program, [name, value])

  require is_valid(program, no_scope())
  require program.options.has(option), option.takes is :value(_), option.names.has(name)

  claim line.place == start_of(program, no_scope()) and line.awaited is none
  claim word_for(:option(name), program.options, line.past) == :given(value.bytes)

  spec top = scope_of(program, no_scope())
  if program.options.find(option) is some(first)
      and nearest_named(program.options, name) is some(nearest) {
    name_is_read(top, first, name.bytes)
    a_name_has_one_option(top, nearest, name.bytes)
    prove read_line(program, [name]) == read_line(program, []).after(name.bytes)
    prove line == read_line(program, [name]).after(value.bytes)
  }
}

pub proof fn one_word_is_passed(
  program: Command,
  line: Line,
  source: Source,
  value: Text,
  found: Answer,
) {
  require is_right(found, line, []),
    line.place == start_of(program, no_scope()),
    line.awaited is none
  require program.arguments.size > 0, program.arguments[0].source == source
  require source.arguments.size == 1, source.arguments[0].flag is none
  require word_for(source.arguments[0].origin, program.options, line.past) == :given(value.bytes)
  claim if value.starts_with("-") {
    found.source is none
  } else {
    found.source is some(request)
      and request.program == source.program
      and request.arguments == [value]
  }

  spec part = Part { word: :given(value.bytes), flag: none }
  prove line.slot([]) is some(slot) and slot.at == 0 and slot.value.call?.parts == [part]
}
