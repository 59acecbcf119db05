// Works out what a value's source is run with, and reads its output. Only the script runs it.
import ./cursor { Earlier, past_of }
import ./description { Choice }
import ./spec/calls { may_pass, passes }
import ./spec/offers { parts_in, word_in }
import ./tables { ArgumentRow, OriginRow }
import ./text { is_word, printable }

// A source that prints more bytes than this has failed.
pub const output_limit = 1_000_000

// `typed` is what's typed so far of the value. Returns none if the source mustn't be run, since it
// could take something from the line for an option of its own.
pub fn arguments_for(rows: [ArgumentRow], earlier: Earlier, typed: Str) -> List<Text>? {
  spec parts = parts_in(rows, past_of(earlier))

  claim (result is not none) == may_pass(parts, typed.bytes)
  claim if result is some(arguments) { passes(arguments, parts, typed.bytes) }

  var arguments = List<Text>()
  for row in rows {
    word = word_from(row.origin, earlier, typed) else continue
    if word.starts_with("-") and row.origin is not :fixed(_) { return none }
    if row.flag is some(flag) { arguments.push(flag) }
    arguments.push(word)
  }

  arguments
}

fn word_from(origin: OriginRow, earlier: Earlier, typed: Str) -> Str? {
  claim result?.bytes == word_in(origin, past_of(earlier)).text(typed.bytes)

  match origin {
    :fixed(word) => word
    :option(mark) => earlier.values.last_where(each => each.0 == mark)?.1
    :argument(position) => earlier.arguments.get(position)
    :typed => typed
  }
}

// Returns a choice for each line that has a word, in the order in which they were printed.
pub fn read_output(output: [u8]) -> List<Choice> {
  if output.size > output_limit { return [] }
  output.split('\n').filter_map(line => read_choice(line))
}

fn read_choice(line: [u8]) -> Choice? {
  (before, after) = line.cut('\t')
  word = try before.utf8()
  if not is_word(word) { return none }
  Choice { word, description: printable(after?.utf8() else "") }
}
