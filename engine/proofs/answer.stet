// Shows that an answer doesn't depend on how the states are numbered.
part of answer

// Whether the subcommands have the same words and descriptions, wherever they lead.
pub spec fn look_alike(a: [Subcommand], b: [Subcommand]) -> Bool {
  a.size == b.size and every at, each in a {
    b[at].word == each.word and b[at].description == each.description
  }
}

pub proof fn targets_are_ignored(a: [Subcommand], b: [Subcommand], partial: Str) {
  require look_alike(a, b)
  claim if suggest_subcommands(a, partial) returns first
      and suggest_subcommands(b, partial) returns second {
    first == second
  }

  alike_are_suggested_alike(a, b, partial)
}

proof fn alike_are_suggested_alike(a: [Subcommand], b: [Subcommand], partial: Str) {
  require look_alike(a, b)
  claim a
      .filter(each => each.word.starts_with(partial))
      .map(each => Suggestion { word: each.word, description: each.description, kind: :subcommand })
    == b
      .filter(each => each.word.starts_with(partial))
      .map(each => Suggestion { word: each.word, description: each.description, kind: :subcommand })

  if a.size > 0 {
    alike_are_suggested_alike(a[..a.size - 1], b[..b.size - 1], partial)
  }
}
