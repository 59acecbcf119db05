// Shows that each state keeps standing for its place while the tables grow.
part of derive

// Whether these are the value and the links that a state needs to stand for the label.
spec fn Builder.is_ready(self, label: Label, value: Size, next: Size?, after_marker: Size) -> Bool {
  holds_value(@values.keys(), value, label.place.argument() else no_argument(), label.marks)
    and @labels.get(after_marker) is some(ended)
    and ended.place == label.place.after_marker()
    and keeps_marks(ended, label)
    and has_ended(@states, after_marker)
    and if next is some(id) {
      @labels.get(id) is some(following)
        and following.place == label.place.after_argument()
        and (if label.place.argument() is none {
          id == dead_end
        } else {
          following.marks == label.marks and not has_ended(@states, id)
        })
    } else {
      label.place.arguments.size == 0 and label.place.rest is not none
    }
}

spec fn are_positions_of(ids: [Size], rows: [OptionRow], stored: [OptionRow]) -> Bool {
  ids.size == rows.size and every at, id in ids { stored.get(id) == rows[at] }
}

spec fn have_entries(commands: [Command], entries: [Subcommand]) -> Bool {
  every command in commands {
    every word: Text {
      if has_name(command, word.bytes) {
        any entry in entries { entry.word == word }
      }
    }
  }
}

proof fn rows_are_listed(
  ids: [Size],
  rows: [OptionRow],
  stored: [OptionRow],
  values: [ValueRow],
  scope: Scope,
  marks: [Size],
) {
  require are_positions_of(ids, rows, stored),
    are_rows_for(rows, values, scope, marks),
    has_clear_names(scope)
  claim lists_options(ids, stored, values, scope, marks)
}

proof fn listing_lasts(ids: [Size], earlier: Builder, later: Builder, scope: Scope, marks: [Size]) {
  require lists_options(ids, earlier.options.keys(), earlier.values.keys(), scope, marks),
    later.extends(earlier)
  claim lists_options(ids, later.options.keys(), later.values.keys(), scope, marks)
}
