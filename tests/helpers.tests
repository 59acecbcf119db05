import tabwright { Answer, Command, compile }

// Completes the last word of a line whose words are separated by single spaces.
pub fn ask(program: Command, line: Str) -> Answer {
  var words = line.split(' ').map(word => copy word)
  partial = words.pop() else panic("a split has at least one part")
  compile(program).complete(words, partial)
}

pub fn offered(program: Command, line: Str) -> Text { ask(program, line).words().join(" ") }
