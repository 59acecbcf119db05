// Shows that each step in working out a command's rows keeps them right.
import ../description { Command, Option }
import ../spec/calls { Declared }
import ../spec/labels { are_different, holds_any_value, is_row_of }
import ../spec/meaning { Scope, is_called, members, scope_of }
import ../spec/valid { has_clear_names }
import ../tables { OptionRow, ValueRow }

// Whether there's a row for each name of each option that the scope accepts, and no other.
pub spec fn are_rows_for(
  rows: [OptionRow],
  values: [ValueRow],
  scope: Scope,
  marks: [Size],
) -> Bool {
  are_first_rows(rows, values, scope, marks, marks.size)
}

// The same, for just the first `count` options.
pub spec fn are_first_rows(
  rows: [OptionRow],
  values: [ValueRow],
  scope: Scope,
  marks: [Size],
  count: Int,
) -> Bool {
  opaque

  marks.size == scope.options.size
    and marks.size == scope.nameable.size
    and scope.first_own <= marks.size
    and are_different(marks)
    and (every group in scope.groups {
      every option in group { option < marks.size }
    })
    and (every row in rows {
      any option in 0..count { is_row_of(row, values, scope, marks, option) }
    })
    and every option in 0..count {
      every word: Text {
        if is_called(scope, option, word.bytes) {
          any row in rows { row.word == word }
        }
      }
    }
}

// The scope of a subcommand, before it has any options or groups of its own.
pub spec fn passed_down(scope: Scope) -> Scope { Scope { ..scope, first_own: scope.options.size } }

// Whether each mark stands for a name and a count that's already been reached, so that the next
// option of any name gets a new one.
pub spec fn are_counted(marks: [Size], keys: [(Text, Int)], declared: Map<Text, Int>) -> Bool {
  every mark in marks {
    keys.get(mark) is some((name, count)) and count <= (declared.get(name) else 0)
  }
}

pub proof fn rows_outlast_values(
  rows: [OptionRow],
  values: [ValueRow],
  more: [ValueRow],
  scope: Scope,
  marks: [Size],
  count: Int,
) {
  require values.is_prefix_of(more), are_first_rows(rows, values, scope, marks, count)
  claim are_first_rows(rows, more, scope, marks, count)
}

// Whether these are the rows of an option that's in no group yet.
pub spec fn are_own_rows(
  rows: [OptionRow],
  values: [ValueRow],
  option: Option,
  mark: Size,
  nameable: [Option],
  marks: [Size],
) -> Bool {
  rows.size == option.names.size and every at, row in rows {
    row.word == option.names[at]
      and row.mark == mark
      and row.needs_value == (option.takes is :value(_))
      and row.is_required == option.is_required
      and row.hidden_by == (if option.is_repeatable { [] } else { [mark] })
      and match option.takes {
        :nothing => row.value is none
        :value(value) | :optional_value(value) =>
          holds_any_value(values, row.value, Declared { value, nameable }, marks)
      }
  }
}

// The rows that a command inherits are those of the options before its own.
pub proof fn scope_is_entered(
  rows: [OptionRow],
  values: [ValueRow],
  outer: Scope,
  marks: [Size],
  command: Command,
  more: [Size],
) {
  spec scope = Scope { ..scope_of(command, outer), groups: outer.groups }

  require are_rows_for(rows, values, passed_down(outer), marks)
  require marks.is_prefix_of(more), are_different(more), more.size == scope.options.size

  claim are_first_rows(rows, values, scope, more, marks.size)

  prove every row in rows {
    every option in 0..marks.size {
      if is_row_of(row, values, passed_down(outer), marks, option) {
        is_row_of(row, values, scope, more, option)
      }
    }
  }
}

pub proof fn option_is_added(
  rows: [OptionRow],
  values: [ValueRow],
  scope: Scope,
  marks: [Size],
  added: [OptionRow],
  at: Int,
) {
  require are_first_rows(rows, values, scope, marks, at), 0 <= scope.first_own <= at < marks.size
  require scope.options.size == marks.size, scope.nameable.size == marks.size
  require are_own_rows(added, values, scope.options[at], marks[at], scope.nameable[at], marks)
  require every group in scope.groups { not group.has(at) }
  claim are_first_rows(rows + added, values, scope, marks, at + 1)
}

pub proof fn order_is_ignored(
  rows: [OptionRow],
  sorted: [OptionRow],
  values: [ValueRow],
  scope: Scope,
  marks: [Size],
) {
  require are_rows_for(rows, values, scope, marks), is_permutation(sorted, rows)
  claim are_rows_for(sorted, values, scope, marks)
}

// Whether one of the option's names is in the group.
pub spec fn is_named_in(rows: [OptionRow], group: [Text], mark: Size) -> Bool {
  any row in rows { row.mark == mark and group.has(row.word) }
}

// Whether the only change is that each option in the group is hidden by the others.
pub spec fn are_grouped(grouped: [OptionRow], rows: [OptionRow], group: [Text]) -> Bool {
  grouped.size == rows.size and every at, row in rows {
    grouped[at] == (OptionRow { ..row, hidden_by: grouped[at].hidden_by }) and every mark: Size {
      grouped[at].hidden_by.has(mark)
        == (row.hidden_by.has(mark)
          or (mark != row.mark
            and is_named_in(rows, group, mark)
            and is_named_in(rows, group, row.mark)))
    }
  }
}

pub spec fn ungrouped(scope: Scope) -> Scope { Scope { ..scope, groups: [] } }

pub spec fn with_groups(scope: Scope, groups: [List<Text>]) -> Scope {
  Scope { ..scope, groups: scope.groups + groups.map(names => members(ungrouped(scope), names)) }
}

pub spec fn with_members(scope: Scope, group: [Text]) -> Scope {
  Scope { ..scope, groups: scope.groups + [members(ungrouped(scope), group)] }
}

proof fn members_are_named(
  rows: [OptionRow],
  values: [ValueRow],
  scope: Scope,
  marks: [Size],
  group: [Text],
  option: Int,
) {
  require are_rows_for(rows, values, scope, marks), 0 <= option < marks.size, has_clear_names(scope)
  claim members(ungrouped(scope), group).has(option) == is_named_in(rows, group, marks[option])

  prove members(ungrouped(scope), group).has(option)
    == any name in group { is_called(scope, option, name.bytes) }
}

pub proof fn group_is_added(
  rows: [OptionRow],
  grouped: [OptionRow],
  values: [ValueRow],
  scope: Scope,
  marks: [Size],
  group: [Text],
) {
  require are_rows_for(rows, values, scope, marks),
    are_grouped(grouped, rows, group),
    has_clear_names(scope)
  claim are_rows_for(grouped, values, with_members(scope, group), marks)

  prove every option in 0..marks.size {
    members(ungrouped(scope), group).has(option) == is_named_in(rows, group, marks[option])
  } by {
    members_are_named(rows, values, scope, marks, group, option)
  }

  prove every at, row in rows {
    every option in 0..marks.size {
      if is_row_of(row, values, scope, marks, option) {
        is_row_of(grouped[at], values, with_members(scope, group), marks, option)
      }
    }
  }
}

// Whether `local` has the marks of just the command's own options that aren't inherited.
pub spec fn are_local(local: Set<Size>, scope: Scope, marks: [Size]) -> Bool {
  (every mark in local { marks.has(mark) }) and every option, mark in marks {
    scope.options.get(option) is some(each)
      and local.has(mark) == (option >= scope.first_own and not each.is_inherited)
  }
}

pub proof fn inherited_rows_are_kept(
  rows: [OptionRow],
  kept: [OptionRow],
  values: [ValueRow],
  scope: Scope,
  marks: [Size],
  local: Set<Size>,
) {
  require are_rows_for(rows, values, scope, marks), has_clear_names(scope)
  require kept == rows.filter(row => not local.has(row.mark))
  require are_local(local, scope, marks)

  claim are_rows_for(kept, values, passed_down(scope), marks)

  prove every row in kept {
    rows.has(row) and every option in 0..marks.size {
      if is_row_of(row, values, scope, marks, option) {
        is_row_of(row, values, passed_down(scope), marks, option)
      }
    }
  }
}
