// The terms in which the rules of NOTES.md are claimed.
import ../answer { Answer, Kind }
import ../description { Command, Option }
import ./meaning { Line, are_allowed, read_line, suggests }

// Whether typing the word next would give no option that an earlier one excludes.
pub spec fn breaks_no_group(line: Line, word: [u8]) -> Bool {
  given = line.after(word).given
  if line.place.scope is some(scope) {
    are_allowed(scope, line.given, given[min(line.given.size, given.size)..])
  } else {
    given == line.given
  }
}

// Whether the answer has only choices and paths, each as a word of its own. That goes for what
// its source may add too.
pub spec fn has_only_values(found: Answer) -> Bool {
  (every suggestion in found.suggestions { suggestion.kind == :value })
    and (if found.paths is some(request) { request.lead.size == 0 })
    and if found.source is some(request) { request.lead.size == 0 }
}

// Whether the word at this position is the marker, and not an option's value.
pub spec fn ends_options(program: Command, words: [Text], at: Int) -> Bool {
  0 <= at < words.size and words[at] == "--" and read_line(program, words[..at]).awaited is none
}

pub spec fn have_same_words(a: Answer, b: Answer) -> Bool {
  (a.paths is none) == (b.paths is none) and every kind: Kind {
    every word: Text { suggests(a, kind, word) == suggests(b, kind, word) }
  }
}

// Whether `after` is `before` with `chosen` marked, in any of the commands that declare it.
pub spec fn is_marked(before: Command, after: Command, chosen: Option) -> Bool {
  after == (Command { ..before, options: after.options, subcommands: after.subcommands })
    and are_marked(before.options, after.options, chosen)
    and after.subcommands.size == before.subcommands.size
    and every at, each in before.subcommands { is_marked(each, after.subcommands[at], chosen) }
}

pub spec fn are_marked(before: [Option], after: [Option], chosen: Option) -> Bool {
  after.size == before.size and every at, option in before {
    after[at] == option
      or (option == chosen and after[at] == (Option { ..option, is_required: true }))
  }
}
