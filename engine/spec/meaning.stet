// Says what a description means, with no states, tables or marks. It's what the claims on `compile`
// and `complete` are measured against, so it calls none of the code.
import ../answer { Answer, Kind }
import ../description { Choice, Command, Option, Paths }
import ./calls { Call, Declared, Past, call_of, may_pass, no_past, passes }

// The options of a command and of all those above it, the program's first. An option is known by
// its position in `options`, and the command's own begin at `first_own`. `nameable` has, for each
// option, those that its source may name.
pub spec data Scope { options: [Option], first_own: Int, groups: [[Int]], nameable: [[Option]] }

// What the description still allows. There's no scope once options have ended.
pub spec data Place {
  scope: Scope?,
  subcommands: [Command],
  arguments: [Declared],
  rest: Declared?,
}

// A partly typed command: its place, the options that it gave, the value that the last awaits, and
// what a source may be passed from it.
pub spec data Line { place: Place, given: [Int], awaited: Declared?, past: Past }

// The options that one word gives, and the byte at which the last one's value starts, if it's in
// the same word.
pub spec data Split { options: [Int], value_at: Int? }

// A value that's being typed, and the byte of the partial word at which it starts. `is_guarded` is
// true where a word could be taken for an option or a subcommand.
pub spec data Slot { value: Candidates, at: Int, is_guarded: Bool = false }

pub spec data Candidates { choices: [Choice], paths: Paths?, call: Call? }

pub spec fn no_scope() -> Scope {
  Scope { options: [], first_own: 0, groups: [], nameable: [] }
}

pub spec fn scope_of(command: Command, outer: Scope) -> Scope {
  options = outer.options + command.options
  scope = Scope {
    options,
    first_own: outer.options.size,
    groups: [],
    nameable: outer.nameable + command.options.map(_ => options),
  }

  Scope { ..scope, groups: outer.groups + command.exclusive.map(names => members(scope, names)) }
}

pub spec fn members(scope: Scope, names: [Text]) -> [Int] {
  range_list(0, scope.options.size)
    .filter(option => any name in names { is_called(scope, option, name.bytes) })
}

// Whether the command has the option, as its own or by inheriting it, and this is one of its names.
pub spec fn is_called(scope: Scope, option: Int, name: [u8]) -> Bool {
  scope.options.get(option) is some(declared)
    and (option >= scope.first_own or declared.is_inherited)
    and any each in declared.names { each.bytes == name }
}

pub spec fn option_named(scope: Scope, name: [u8]) -> Int? {
  range_list(0, scope.options.size).find_where(option => is_called(scope, option, name))
}

pub spec fn value_of(scope: Scope, option: Int) -> Declared? {
  match (try scope.options.get(option)).takes {
    :nothing => none
    :value(value) | :optional_value(value) => Declared {
      value,
      nameable: scope.nameable.get(option) else [],
    }
  }
}

pub spec fn needs_value(scope: Scope, option: Int) -> Bool {
  scope.options.get(option)?.takes is some(:value(_))
}

pub spec fn is_required(scope: Scope, option: Int) -> Bool {
  scope.options.get(option)?.is_required == true
}

// Whether the option is required, and hasn't been given.
pub spec fn is_owed(scope: Scope, given: [Int], option: Int) -> Bool {
  is_required(scope, option) and not given.has(option)
}

// Two options of one group exclude each other, and one that isn't repeatable excludes itself.
pub spec fn excludes(scope: Scope, earlier: Int, later: Int) -> Bool {
  if earlier == later { return scope.options.get(later)?.is_repeatable == false }
  any group in scope.groups { group.has(earlier) and group.has(later) }
}

pub spec fn is_allowed(scope: Scope, given: [Int], option: Int) -> Bool {
  every earlier in given { not excludes(scope, earlier, option) }
}

// Whether each of a word's options may follow those that were given, and those before it.
pub spec fn are_allowed(scope: Scope, given: [Int], options: [Int]) -> Bool {
  every at, option in options { is_allowed(scope, given + options[..at], option) }
}

pub spec fn has_name(command: Command, word: [u8]) -> Bool {
  command.name.bytes == word or any alias in command.aliases { alias.bytes == word }
}

// The place just after a command's name.
pub spec fn start_of(command: Command, outer: Scope) -> Place {
  place_in(command, scope_of(command, outer))
}

pub spec fn place_in(command: Command, scope: Scope) -> Place {
  Place {
    scope,
    subcommands: command.subcommands,
    arguments: command.arguments.map(value => Declared { value, nameable: scope.options }),
    rest: if command.rest is some(value) {
      Declared { value, nameable: scope.options }
    } else {
      none
    },
  }
}

// Where a line ends up after a word that the description doesn't allow.
pub spec fn nowhere() -> Place {
  Place { scope: none, subcommands: [], arguments: [], rest: none }
}

pub spec fn Place.argument(self) -> Declared? { @arguments.first() else @rest }

pub spec fn Place.after_argument(self) -> Place {
  if @argument() is none { return nowhere() }
  Place { ..self, subcommands: [], arguments: @arguments[min(1, @arguments.size)..] }
}

pub spec fn Place.after_marker(self) -> Place { Place { ..self, scope: none, subcommands: [] } }

pub spec fn Place.has_subcommand(self, word: [u8]) -> Bool {
  any command in @subcommands { has_name(command, word) }
}

// Reads the finished words of a line.
pub spec fn read_line(program: Command, words: [Text]) -> Line {
  last = words.last() else return Line {
    place: start_of(program, no_scope()),
    given: [],
    awaited: none,
    past: no_past(),
  }

  read_line(program, words[..words.size - 1]).after(last.bytes)
}

pub spec fn Line.after(self, word: [u8]) -> Line {
  if @awaited is not none {
    return Line { ..self, awaited: none, past: @past.with_value(@given, word) }
  }

  scope = @place.scope else return @after_argument(word)
  if word == "--" { return Line { ..self, place: @place.after_marker() } }
  if word.size > 1 and word[0] == '-' {
    split = read_word(scope, word) else return Line { ..self, place: nowhere() }
    last = split.options.last() else -1
    awaits = needs_value(scope, last) and split.value_at is none
    return Line {
      place: @place,
      given: @given + split.options,
      awaited: if awaits { value_of(scope, last) } else { none },
      past: @past.with_attached(@given + split.options, word, split.value_at),
    }
  }

  at = @place.subcommands.find_where(command => has_name(command, word))
    else return @after_argument(word)

  Line { ..self, place: start_of(@place.subcommands[at], scope) }
}

pub spec fn Line.after_argument(self, word: [u8]) -> Line {
  Line { ..self, place: @place.after_argument(), past: @past.with_argument(word) }
}

// Reads a word as a name, or else as name=value, or else as a cluster of one-letter options.
pub spec fn read_word(scope: Scope, word: [u8]) -> Split? {
  (name, value) = word.cut('=')
  if option_named(scope, name) is some(option) {
    if value is none { return Split { options: [option], value_at: none } }
    if value_of(scope, option) is none { return none }
    return Split { options: [option], value_at: name.size + 1 }
  }

  if word.size > 1 and word[0] == '-' { read_letters(scope, word, []) } else { none }
}

// `before` has the options of the letters that have been read.
pub spec fn read_letters(scope: Scope, word: [u8], before: [Int]) -> Split? {
  decreases word.size - before.size

  at = before.size + 1
  if at >= word.size { return Split { options: before, value_at: none } }
  option = try option_named(scope, ['-', word[at]])
  if value_of(scope, option) is not none and at + 1 < word.size {
    return Split { options: before + [option], value_at: at + 1 }
  }

  read_letters(scope, word, before + [option])
}

// Whether the answer has the words that may come next and no others, and asks for the right paths
// and source. It leaves out the suggestions' order and descriptions.
pub spec fn is_right(found: Answer, line: Line, partial: [u8]) -> Bool {
  has_right_paths(found, line.slot(partial), partial)
    and asks_for_source(found, line.slot(partial), partial)
    and every kind: Kind {
      every word: Text {
        suggests(found, kind, word) == line.may_suggest(partial, kind, word)
      }
    }
}

pub spec fn suggests(found: Answer, kind: Kind, word: Text) -> Bool {
  any suggestion in found.suggestions { suggestion.kind == kind and suggestion.word == word }
}

pub spec fn Line.may_suggest(self, partial: [u8], kind: Kind, word: Text) -> Bool {
  word.bytes.starts_with(partial) and match kind {
    :subcommand => @awaited is none
      and @place.scope is not none
      and not @place.wants_option(partial)
      and @place.has_subcommand(word.bytes)
    :option => @awaited is none
      and @place.scope is some(scope)
      and option_named(scope, word.bytes) is some(option)
      and (@place.wants_option(partial) or (partial.size == 0 and is_owed(scope, @given, option)))
      and is_allowed(scope, @given, option)
    :value => @slot(partial) is some(slot)
      and completes(slot, partial, word)
      and not (slot.is_guarded and @place.would_misread(word.bytes))
  }
}

// Whether the word would be taken for an option or a subcommand.
pub spec fn Place.would_misread(self, word: [u8]) -> Bool {
  word.first() == '-' or @has_subcommand(word)
}

// Whether one of the choices that a source printed adds this word.
pub spec fn Line.adds(self, partial: [u8], printed: [Choice], word: Text) -> Bool {
  @may_add(partial, word) and @slot(partial) is some(slot) and any choice in printed {
    word.bytes == partial[..slot.at.clamp(0, partial.size)] + choice.word.bytes
  }
}

// Whether a source runs here, and could add this word by printing the right line.
pub spec fn Line.may_add(self, partial: [u8], word: Text) -> Bool {
  word.bytes.starts_with(partial)
    and @slot(partial) is some(slot)
    and runs_source(slot, partial)
    and not (slot.is_guarded and @place.would_misread(word.bytes))
}

// Options that aren't owed wait for a dash, unless they're all that can come here.
pub spec fn Place.wants_option(self, partial: [u8]) -> Bool {
  partial.first() == '-' or (@argument() is none and @subcommands.size == 0)
}

// The value that the partial word is, or ends with.
pub spec fn Line.slot(self, partial: [u8]) -> Slot? {
  if @awaited is some(value) { return Slot { value: candidates_of(value, @past), at: 0 } }
  if @place.scope is some(scope) and @place.wants_option(partial) {
    if begins_some_name(scope, partial) { return none }
    split = try read_word(scope, partial)
    if not are_allowed(scope, @given, split.options) { return none }
    return Slot {
      value: candidates_of(try value_of(scope, try split.options.last()), @past),
      at: try split.value_at,
    }
  }

  Slot {
    value: candidates_of(try @place.argument(), @past),
    at: 0,
    is_guarded: @place.scope is not none,
  }
}

pub spec fn candidates_of(declared: Declared, past: Past) -> Candidates {
  Candidates {
    choices: declared.value.choices,
    paths: declared.value.paths,
    call: call_of(declared, past),
  }
}

pub spec fn begins_some_name(scope: Scope, partial: [u8]) -> Bool {
  any option, declared in scope.options {
    any name in declared.names {
      is_called(scope, option, name.bytes) and name.bytes.starts_with(partial)
    }
  }
}

// Whether the word is what's typed before the value, and then one of the value's choices.
pub spec fn completes(slot: Slot, partial: [u8], word: Text) -> Bool {
  0 <= slot.at <= partial.size
    and any choice in slot.value.choices { word.bytes == partial[..slot.at] + choice.word.bytes }
}

pub spec fn has_right_paths(found: Answer, slot: Slot?, partial: [u8]) -> Bool {
  are_same_paths(found.paths?.paths, slot?.value.paths)
    and if found.paths is some(request) {
      slot?.at == request.lead.size and request.lead.bytes + request.prefix.bytes == partial
    }
}

pub spec fn runs_source(slot: Slot, partial: [u8]) -> Bool {
  slot.value.call is some(call)
    and 0 <= slot.at <= partial.size
    and may_pass(call.parts, partial[slot.at..])
}

// Whether the answer names a source just if the slot has one that may run, with its very arguments.
pub spec fn asks_for_source(found: Answer, slot: Slot?, partial: [u8]) -> Bool {
  request = found.source else return not (slot is some(each) and runs_source(each, partial))
  slot is some(each)
    and runs_source(each, partial)
    and each.value.call is some(call)
    and request.program == call.program
    and request.time_limit == call.time_limit
    and passes(request.arguments, call.parts, request.prefix.bytes)
    and request.lead.size == each.at
    and request.lead.bytes + request.prefix.bytes == partial
    and request.is_guarded == each.is_guarded
}

// File endings may be in any order.
pub spec fn are_same_paths(a: Paths?, b: Paths?) -> Bool {
  if a is some(:files(first)) and b is some(:files(second)) {
    every ending: Text { first.has(ending) == second.has(ending) }
  } else {
    a == b
  }
}
