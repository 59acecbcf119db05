// Says what a source is run with. Like meaning.stet, it calls none of the code.
import ../description { Option, Origin, Value }

// A value, and the options that its source may name: those of the command that declares it and of
// all the commands above, the program's first.
pub spec data Declared { value: Value, nameable: [Option] }

// The values that a line's options were given, each with its option, and the line's arguments.
pub spec data Past { values: [(Int, [u8])], arguments: [[u8]] }

// A source, with what the line has for each of its arguments.
pub spec data Call { program: Text, time_limit: Duration, parts: [Part] }

pub spec data Part { word: Word, flag: Text? }

pub spec type Word = fixed([u8]) | given([u8]) | missing | typed

pub spec fn no_past() -> Past { Past { values: [], arguments: [] } }

pub spec fn Past.with_argument(self, word: [u8]) -> Past {
  Past { ..self, arguments: @arguments + [word] }
}

// A value belongs to the last of the options that were given.
pub spec fn Past.with_value(self, given: [Int], value: [u8]) -> Past {
  option = given.last() else return self
  Past { ..self, values: @values + [(option, value)] }
}

// Adds the value that's in an option's own word, if there's one.
pub spec fn Past.with_attached(self, given: [Int], word: [u8], value_at: Int?) -> Past {
  at = value_at else return self
  @with_value(given, word[at.clamp(0, word.size)..])
}

pub spec fn Past.last_value(self, option: Int) -> Word {
  at = @values.find_last_where(each => each.0 == option) else return :missing
  :given(@values[at].1)
}

pub spec fn Past.argument(self, position: Int) -> Word {
  if @arguments.get(position) is some(word) { :given(word) } else { :missing }
}

pub spec fn nearest_named(options: [Option], name: Text) -> Int? {
  options.find_last_where(option => option.names.has(name))
}

pub spec fn word_for(origin: Origin, nameable: [Option], past: Past) -> Word {
  match origin {
    :fixed(word) => :fixed(word.bytes)
    :option(name) => if nearest_named(nameable, name) is some(option) {
      past.last_value(option)
    } else {
      :missing
    }
    :argument(position) => past.argument(position)
    :typed => :typed
  }
}

pub spec fn call_of(declared: Declared, past: Past) -> Call? {
  source = try declared.value.source
  parts = source.arguments.map(each => {
    Part { word: word_for(each.origin, declared.nameable, past), flag: each.flag }
  })

  Call { program: source.program, time_limit: source.time_limit, parts }
}

// `typed` is what's typed so far of the value.
pub spec fn Word.text(self, typed: [u8]) -> [u8]? {
  match self {
    :fixed(word) | :given(word) => word
    :typed => typed
    :missing => none
  }
}

// What hasn't been given is left out, with its flag.
pub spec fn Part.words(self, typed: [u8]) -> [[u8]] {
  word = @word.text(typed) else return []
  if @flag is some(flag) { [flag.bytes, word] } else { [word] }
}

// Whether it's from the line, and begins with a dash.
pub spec fn Part.is_dashed(self, typed: [u8]) -> Bool {
  @word is not :fixed(_) and @word.text(typed) is some(word) and word.first() == '-'
}

pub spec fn may_pass(parts: [Part], typed: [u8]) -> Bool {
  every part in parts { not part.is_dashed(typed) }
}

pub spec fn passes(arguments: [Text], parts: [Part], typed: [u8]) -> Bool {
  arguments.map(word => word.bytes) == parts.flat_map(part => part.words(typed))
}
