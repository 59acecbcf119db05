// Works out the rows of a command's options: its own, those it inherits, and what hides each.
part of derive

// Returns a row for each name of each option that the command accepts, and what its subcommands
// inherit.
fn Builder.resolve_options(
  edit self,
  command: Command,
  outer: Inheritance,
) -> (List<OptionRow>, Inheritance) {
  spec scope = scope_of(command, outer.scope)

  proved require has_clear_names(scope), @can_pass_down(outer)
  claim result.1.scope == scope and outer.known.marks.is_prefix_of(result.1.known.marks)
  claim are_rows_for(result.0, @values.keys(), scope, result.1.known.marks)
    and @can_pass_down(result.1)
  claim @extends(old self)

  // A source may name a later option of its command, so they all get their marks first.
  var declared = copy outer.declared
  var known = Known {
    options: outer.known.options,
    marks: with_new_marks(outer.known.marks, edit @marks, edit declared, command.options),
  }

  spec marks = known.marks
  for at, option in command.options {
    invariant known.options == outer.scope.options + command.options[..at] and known.marks == marks

    known.options.push(option)
  }

  spec before_groups = Scope { ..scope, groups: outer.scope.groups }
  proof scope_is_entered(outer.rows, @values.keys(), outer.scope, outer.known.marks, command, marks)

  first_own = outer.known.marks.size
  var rows = copy outer.rows, local_marks = Set<Size>()
  for at, option in command.options {
    invariant are_first_rows(rows, @values.keys(), before_groups, marks, first_own + at)
    invariant are_counted(marks, @marks.keys(), declared) and @extends(old self)
    invariant are_local(local_marks, before_groups, marks[..first_own + at])

    spec values = @values.keys()
    mark = known.marks[first_own + at]
    added = @option_rows(option, mark, known)
    proof rows_outlast_values(rows, values, @values.keys(), before_groups, marks, first_own + at)
    proof option_is_added(rows, @values.keys(), before_groups, marks, added, first_own + at)
    rows.append(added)
    if not option.is_inherited { local_marks.add(mark) }
  }

  rows = sorted_and_grouped(
    rows,
    command.exclusive,
    proof_only(@values.keys()),
    proof_only(before_groups),
    proof_only(marks),
  )
  prove with_groups(before_groups, command.exclusive) == scope
  inherited = rows.filter(row => not local_marks.has(row.mark))
  proof inherited_rows_are_kept(rows, inherited, @values.keys(), scope, marks, local_marks)
  (rows, Inheritance { rows: inherited, declared, known, scope: proof_only(scope) })
}

fn sorted_and_grouped(
  take rows: List<OptionRow>,
  groups: [List<Text>],
  values: ProofOnly<List<ValueRow>>,
  scope: ProofOnly<Scope>,
  marks: ProofOnly<List<Size>>,
) -> List<OptionRow> {
  proved require are_rows_for(rows, values, scope, marks), has_clear_names(scope)
  claim are_rows_for(result, values, with_groups(scope, groups), marks)

  rows.sort_by(row => row.word[..])
  proof order_is_ignored(old rows, rows, values, scope, marks)
  for at, group in groups {
    invariant are_rows_for(rows, values, with_groups(scope, groups[..at]), marks)

    grouped = with_group(rows, group)
    proof group_is_added(rows, grouped, values, with_groups(scope, groups[..at]), marks, group)
    rows = grouped
  }

  rows
}

fn with_new_marks(
  used: [Size],
  edit keys: Set<(Text, Int)>,
  edit declared: Map<Text, Int>,
  options: [Option],
) -> List<Size> {
  proved require are_counted(used, keys.keys(), declared), are_different(used)
  claim are_counted(result, keys.keys(), declared) and are_different(result)
  claim used.is_prefix_of(result) and result.size == used.size + options.size
  claim (old keys.keys()).is_prefix_of(keys.keys())

  var marks = copy used
  for option in options {
    mark = new_mark(edit keys, edit declared, option, proof_only(marks))
    marks.push(mark)
  }

  marks
}

// Returns a mark for the option that none of those above it has.
fn new_mark(
  edit keys: Set<(Text, Int)>,
  edit declared: Map<Text, Int>,
  option: Option,
  used: ProofOnly<List<Size>>,
) -> Size {
  proved require are_counted(used, keys.keys(), declared)
  claim not used.has(result) and are_counted(used + [result], keys.keys(), declared)
  claim (old keys.keys()).is_prefix_of(keys.keys())

  name = option.names.min() else panic("a validated option has a name")
  declared.get_or_insert(name, 0) += 1
  intern(edit keys, (name, declared[name]))
}

fn Builder.option_rows(edit self, option: Option, mark: Size, known: Known) -> List<OptionRow> {
  claim are_own_rows(result, @values.keys(), option, mark, known.options, known.marks)
    and @extends(old self)

  description = printable(option.description)
  value = option.takes.to_value().map(each => @add_value(each, known))
  needs_value = option.takes is :value(_)
  hidden_by: List<Size> = if option.is_repeatable { [] } else { [mark] }
  is_required = option.is_required
  option.names.map(word => {
    OptionRow { word, description, value, needs_value, is_required, mark, hidden_by }
  })
}

// Has each option that the group names hide the others, under all of their names.
fn with_group(rows: [OptionRow], group: [Text]) -> List<OptionRow> {
  claim are_grouped(result, rows, group)

  marks = rows.filter(row => group.has(row.word)).map(row => row.mark)
  prove every mark: Size { marks.has(mark) == is_named_in(rows, group, mark) }
  rows.map(row => with_rivals(row, marks))
}

fn with_rivals(row: OptionRow, group: [Size]) -> OptionRow {
  claim result == (OptionRow { ..row, hidden_by: result.hidden_by })
  claim every mark: Size {
    result.hidden_by.has(mark)
      == (row.hidden_by.has(mark) or (mark != row.mark and group.has(mark) and group.has(row.mark)))
  }

  if not group.has(row.mark) { return row }
  rivals = group.filter(mark => mark != row.mark)
  OptionRow { ..row, hidden_by: Set.of(row.hidden_by + rivals).keys().sorted() }
}
