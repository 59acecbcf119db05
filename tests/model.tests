// Compares the package with a model that has no states or tables. It reads each line straight from
// the description, and calls nothing of the package's.
import random
import tabwright {
  Answer, Choice, Command, Option, PathRequest, Source, SourceRequest, Suggestion, Value, compile,
}
import ./samples { sample_line, sample_output, sample_program }

// An option, and the depth of the command that declares it.
data Declared { depth: Int, option: Option }

type Line {
  path: List<Command>,
  given: List<Declared> = [],
  values: List<(Declared, Text)> = [],
  arguments: List<Text> = [],
  has_marker: Bool = false,
  awaited: Declared? = none,
  is_wrong: Bool = false,
  // What a source prints, if it's run.
  output: List<u8>,
}

fn Line.command(self) -> read Command { @path[@path.size - 1] }

fn Line.argument(self) -> Value? {
  @command().arguments.get(@arguments.size) else @command().rest
}

fn Line.subcommands(self) -> List<Command> {
  if @arguments.is_empty() and not @has_marker { @command().subcommands } else { [] }
}

fn Line.options_at(self, depth: Int) -> List<Declared> {
  var found = List<Declared>()
  for at in 0..=depth {
    for option in @path[at].options {
      if at == depth or option.is_inherited { found.push(Declared { depth: at, option }) }
    }
  }

  found
}

fn Line.option_named(self, name: Str, depth: Int) -> Declared? {
  @options_at(depth).first_where(each => each.option.names.any(word => word == name))
}

fn Line.allows(self, wanted: Declared) -> Bool {
  if @given.has(wanted) and not wanted.option.is_repeatable { return false }
  for depth, command in @path {
    for group in command.exclusive {
      members = group.filter_map(name => @option_named(name, depth))
      if members.has(wanted) and @given.any(each => each != wanted and members.has(each)) {
        return false
      }
    }
  }

  true
}

fn value_of(declared: Declared) -> Value? {
  match declared.option.takes {
    :nothing => none
    :value(value) | :optional_value(value) => value
  }
}

// Returns the options in a word that begins with a dash, and the value that's attached to the last.
fn Line.split_options(self, word: Str) -> (List<Declared>, Text?)? {
  depth = @path.size - 1
  if @option_named(word, depth) is some(whole) { return ([whole], none) }
  if word.cut('=') is (name, some(value)) and @option_named(name, depth) is some(named) {
    return if value_of(named) is none { none } else { ([named], copy value) }
  }

  if word.size < 2 or not word.bytes[1..2].is_ascii() { return none }
  first = try @option_named(word[..2], depth)
  if value_of(first) is not none { return ([first], copy word[2..]) }

  // The rest of a cluster is only ever letters, so -cab isn't -c and then -ab.
  var letters: List<Declared> = [first], rest = word[2..]
  while rest.next_char() is some(letter) {
    if letter.utf8_size() > 1 { return none }
    next = try @option_named("-{letter}", depth)
    letters.push(next)
    if value_of(next) is not none and not rest.is_empty() { return (letters, copy rest) }
  }

  (letters, none)
}

fn Line.read(edit self, word: Text) {
  if @awaited is some(option) {
    @values.push((option, word))
    @awaited = none
  } else if not @has_marker and word == "--" {
    @has_marker = true
  } else if not @has_marker and word.starts_with("-") and word.size > 1 {
    (options, attached) = @split_options(word) else {
      @is_wrong = true
      return
    }

    last = options[options.size - 1]
    if attached is some(value) {
      @values.push((last, value))
    } else if last.option.takes is :value(_) {
      @awaited = last
    }

    @given.append(options)
  } else if @subcommands().first_where(each => each.name == word or each.aliases.has(word))
      is some(subcommand) {
    @path.push(subcommand)
  } else {
    if @argument() is none { @is_wrong = true }
    @arguments.push(word)
  }
}

// Looks at the command at this depth, and then at each one above it.
fn Line.last_value(self, name: Str, depth: Int) -> Text? {
  for at in reverse 0..=depth {
    if @option_named(name, at) is some(option) {
      return @values.filter(each => each.0 == option).last()?.1
    }
  }

  panic("the source names an option")
}

// `depth` is that of the command that declares the source.
fn Line.request(self, source: Source, depth: Int, lead: Str, prefix: Str) -> SourceRequest? {
  var arguments = List<Text>(), from_line = List<Text>()
  for argument in source.arguments {
    found: Text? = match argument.origin {
      :fixed(word) => word
      :option(name) => @last_value(name, depth)
      :argument(position) => @arguments.get(position)
      :typed => copy prefix
    }

    if found is some(word) {
      arguments.append(if argument.flag is some(flag) { [flag, word] } else { [word] })
      if argument.origin is not :fixed(_) { from_line.push(word) }
    }
  }

  if from_line.any(word => word.starts_with("-")) { return none }
  SourceRequest {
    program: source.program,
    arguments,
    time_limit: source.time_limit,
    lead,
    prefix,
    is_guarded: false,
  }
}

fn printed_choices(output: [u8]) -> List<Choice> {
  var choices = List<Choice>()
  for line in output.split('\n') {
    fields = line.split('\t').map(field => field.utf8())
    word = fields[0] else continue
    if word == "" or word.char_list().any(char => char.is_unsafe_to_print()) { continue }

    chars = fields[1..].map(field => field else "").join(" ").char_list()
    shown = chars.map(char => if char.is_unsafe_to_print() { " " } else { "{char}" }).join("")
    choices.push(Choice { word, description: if line.utf8() is none { "" } else { shown } })
  }

  choices
}

fn Line.option_values(self, option: Declared, lead: Str, prefix: Str) -> Answer {
  @candidates(value_of(option) else panic("it takes a value"), option.depth, lead, prefix)
}

fn Line.candidates(self, value: Value, depth: Int, lead: Str, prefix: Str) -> Answer {
  var answer = Answer { paths: value.paths.map(paths => PathRequest { lead, prefix, paths }) }
  if edit answer.paths is some(PathRequest { paths: :files(endings), .. }) { endings.sort() }
  if value.source is some(source) { answer.source = @request(source, depth, lead, prefix) }
  choices = value.choices + if answer.source is none { [] } else { printed_choices(@output) }
  for at, choice in choices {
    if choice.word.starts_with(prefix) and not choices[..at].any(each => each.word == choice.word) {
      word = lead + choice.word
      answer.suggestions.push(Suggestion { word, description: choice.description, kind: :value })
    }
  }

  answer
}

fn Line.options(self, partial: Str) -> Answer {
  var answer = Answer {}, begins_a_name = false
  for declared in @options_at(@path.size - 1) {
    description = declared.option.description
    for word in declared.option.names.filter(name => name.starts_with(partial)) {
      begins_a_name = true
      if @allows(declared) {
        answer.suggestions.push(Suggestion { word, description, kind: :option })
      }
    }
  }

  if begins_a_name or not partial.starts_with("-") { return answer }
  (options, attached) = @split_options(partial) else return answer
  prefix = attached else return answer
  var line = copy self
  for option in options {
    if not line.allows(option) { return answer }
    line.given.push(option)
  }

  @option_values(options[options.size - 1], partial[..partial.size - prefix.size], prefix)
}

fn Line.reminders(self) -> List<Suggestion> {
  @options_at(@path.size - 1)
    .filter(each => each.option.is_required and not @given.has(each) and @allows(each))
    .flat_map(each => each.option.names.map(word => {
      Suggestion { word, description: each.option.description, kind: :option }
    }))
}

fn expected(program: Command, words: [Text], partial: Str, output: [u8] = []) -> Answer {
  var line = Line { path: [program], output }
  for word in words { line.read(word) }
  if line.is_wrong { return Answer {} }
  if line.awaited is some(option) { return line.option_values(option, "", partial) }

  var answer = line.candidates(line.argument() else Value {}, line.path.size - 1, "", partial)
  if line.has_marker { return answer }
  if partial.starts_with("-") or (line.argument() is none and line.subcommands().is_empty()) {
    return line.options(partial)
  }

  answer.suggestions.retain(each => not each.word.starts_with("-"))
  if edit answer.source is some(request) { request.is_guarded = true }
  for subcommand in line.subcommands() {
    description = subcommand.description
    for word in ([subcommand.name] + subcommand.aliases).filter(name => name.starts_with(partial)) {
      answer.suggestions.retain(each => each.word != word)
      answer.suggestions.push(Suggestion { word, description, kind: :subcommand })
    }
  }

  if partial == "" { answer.suggestions.append(line.reminders()) }

  answer
}

test "every answer is the model's" (seed: u64) {
  var rng = random.new(seed)
  program = sample_program(edit rng)
  completer = compile(program)
  for _ in 0..40 {
    (words, partial) = sample_line(edit rng, completer)
    var model = expected(program, words, partial)
    model.suggestions.sort_by(each => (Int(each.kind), each.word[..]))
    expect (words, partial, completer.complete(words, partial)) == (words, partial, model)

    output = sample_output(edit rng)
    model = expected(program, words, partial, output)
    model.suggestions.sort_by(each => (Int(each.kind), each.word[..]))
    expect (words, partial, output, completer.complete(words, partial).with_output(output))
      == (words, partial, output, model)
  }
}

test "any text at all is answered as the model says" (seed: u64, words: List<Text>, partial: Text) {
  var rng = random.new(seed)
  program = sample_program(edit rng)
  typed = each(partial, "-" + partial, "-a" + partial)
  found = compile(program).complete(words, typed)
  model = expected(program, words, typed)
  expect found.words().sorted() == model.words().sorted() and found.source == model.source
}
