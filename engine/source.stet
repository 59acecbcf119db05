// Works out what a value's source is run with. Only the script runs it.
import ./cursor { Earlier }
import ./tables { ArgumentRow, OriginRow }

// `typed` is what's typed so far of the value. Returns none if the source mustn't be run, since it
// could take something from the line for an option of its own.
pub fn arguments_for(rows: [ArgumentRow], earlier: Earlier, typed: Str) -> List<Text>? {
  var arguments = List<Text>()
  for row in rows {
    word = word_from(row.origin, earlier, typed) else continue
    if word.starts_with("-") and row.origin is not :fixed(_) { return none }
    if row.flag is some(flag) { arguments.push(flag) }
    arguments.push(word)
  }

  arguments
}

fn word_from(origin: OriginRow, earlier: Earlier, typed: Str) -> Str? {
  match origin {
    :fixed(word) => word
    :option(mark) => earlier.values.last_where(each => each.0 == mark)?.1
    :argument(position) => earlier.arguments.get(position)
    :typed => typed
  }
}
