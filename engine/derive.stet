// Derives the states that a partly typed command can be in.

part resolve, proofs/derive

import ./description { Choice, Command, Option, Origin, Paths, Source, Value }
import ./proofs/offers { labeled_tables_implement }
import ./proofs/rows {
  are_counted, are_first_rows, are_grouped, are_local, are_own_rows, are_rows_for, group_is_added,
  inherited_rows_are_kept, is_named_in, option_is_added, order_is_ignored, passed_down,
  rows_outlast_values, scope_is_entered, with_groups,
}
import ./spec/calls { Declared }
import ./spec/labels {
  Label, are_different, are_labeled, holds_value, implement, is_origin_of, keeps_marks, no_argument,
  leads_to_one_of, lists_options, lists_subcommands, stands_for,
}
import ./spec/meaning {
  Scope, are_same_paths, has_name, no_scope, nowhere, place_in, scope_of, start_of,
}
import ./spec/valid { are_distinct, has_clear_names, is_valid }
import ./tables {
  ArgumentRow, Menu, OptionRow, OriginRow, SourceRow, State, Subcommand, Tables, ValueRow,
  are_sound, dead_end, has_ended, has_sound_links, intern, no_value,
}
import ./text { printable }

// Rows are sorted and stored once, so that two states that differ only in the order in which the
// author listed things are equal.
type Builder {
  states: List<State>,
  options: Set<OptionRow>,
  values: Set<ValueRow>,
  // A mark stands for a name, and for which option of that name it is on the way down from the
  // program. So the options of one line never share a mark, and like options of sibling commands
  // do, which lets their states be merged.
  marks: Set<(Text, Int)>,
  // What each state stands for in the description.
  labels: ProofOnly<List<Label>>,
}
  claim are_sound(@states) and @values.keys().first() == (ValueRow {})
  claim are_labeled(@states, @labels, @options.keys(), @values.keys())

// What a command gets from those above it. `declared` counts their options by name, including those
// that it doesn't inherit.
type Inheritance {
  rows: List<OptionRow>,
  declared: Map<Text, Int>,
  known: Known,
  // The scope of the command above.
  scope: ProofOnly<Scope>,
}

// Every option of a command and of those above it, the program's first, and the mark of each. A
// source may name any of them.
type Known { options: List<read Option>, marks: List<Size> }

spec fn Builder.can_pass_down(self, inheritance: Inheritance) -> Bool {
  are_rows_for(
    inheritance.rows,
    @values.keys(),
    passed_down(inheritance.scope),
    inheritance.known.marks,
  )
    and are_counted(inheritance.known.marks, @marks.keys(), inheritance.declared)
    and inheritance.known.options == inheritance.scope.options
}

// Whether rows have only been added since, so that every position still means the same.
spec fn Builder.extends(self, earlier: Builder) -> Bool {
  earlier.states.is_prefix_of(@states)
    and earlier.labels.is_prefix_of(@labels)
    and earlier.options.keys().is_prefix_of(@options.keys())
    and earlier.values.keys().is_prefix_of(@values.keys())
    and earlier.marks.keys().is_prefix_of(@marks.keys())
}

pub fn derive(program: Command) -> Tables {
  proved require is_valid(program, no_scope())
  claim are_sound(result.states) and implement(result, program)

  var builder = Builder {
    states: [State { value: no_value, next: none, menu: none }],
    options: Set(),
    values: Set.of([ValueRow {}]),
    marks: Set(),
    labels: proof_only([Label { place: nowhere(), marks: [] }]),
  }

  nothing = Inheritance {
    rows: [],
    declared: Map(),
    known: Known { options: [], marks: [] },
    scope: proof_only(no_scope()),
  }

  start = builder.add_command(program, nothing)
  spec labels = builder.labels
  tables = Tables {
    states: builder.states,
    options: builder.options.keys(),
    values: builder.values.keys(),
    start,
  }

  proof labeled_tables_implement(tables, labels, program)
  tables
}

// Adds the states of a command and its subcommands, and returns the one just after its name.
fn Builder.add_command(edit self, command: Command, outer: Inheritance) -> Size {
  proved require is_valid(command, outer.scope), @can_pass_down(outer)
  claim @labels.get(result) is some(label)
    and label.place == start_of(command, outer.scope)
    and outer.known.marks.is_prefix_of(label.marks)
  claim @extends(old self)

  (rows, inner) = @resolve_options(command, outer)
  options = @add_options(rows)
  spec resolved = self
  proof rows_are_listed(
    options,
    rows,
    @options.keys(),
    @values.keys(),
    inner.scope,
    inner.known.marks,
  )

  subcommands = @add_subcommands(command.subcommands, inner)
  proof listing_lasts(options, resolved, self, inner.scope, inner.known.marks)
  @add_places(command, options, subcommands, inner.known, proof_only(inner.scope))
}

fn Builder.add_options(edit self, rows: [OptionRow]) -> List<Size> {
  claim are_positions_of(result, rows, @options.keys())
  claim @extends(old self) and @values.keys() == old @values.keys()

  var ids = List<Size>()
  for at, row in rows {
    invariant are_positions_of(ids, rows[..at], @options.keys())
      and (old @options.keys()).is_prefix_of(@options.keys())

    ids.push(intern(edit @options, row))
  }

  ids
}

// Adds the commands' states, and returns each of their names with the state that it leads to.
fn Builder.add_subcommands(edit self, commands: [Command], outer: Inheritance) -> List<Subcommand> {
  proved require are_distinct(commands), @can_pass_down(outer)
  proved require every command in commands { is_valid(command, outer.scope) }
  claim lists_subcommands(result, @labels, commands, outer.scope, outer.known.marks)
    and @extends(old self)

  var entries = List<Subcommand>()
  for at, command in commands {
    invariant every entry in entries {
      leads_to_one_of(entry, @labels, commands, outer.scope, outer.known.marks)
    }

    invariant have_entries(commands[..at], entries) and @extends(old self)

    proof rows_outlast_values(
      outer.rows,
      old @values.keys(),
      @values.keys(),
      passed_down(outer.scope),
      outer.known.marks,
      outer.known.marks.size,
    )
    target = @add_command(command, outer)
    description = printable(command.description)
    entries.append(command.names().map(word => Subcommand { word, description, target }))
  }

  entries.sort_by(entry => entry.word[..])
  entries
}

// Adds two states for each of a command's arguments, one before the marker and one after it, and
// returns the first. It works from the last argument back, as a state has to follow its targets.
fn Builder.add_places(
  edit self,
  command: Command,
  options: List<Size>,
  take subcommands: List<Subcommand>,
  known: Known,
  scope: ProofOnly<Scope>,
) -> Size {
  spec marks = known.marks
  spec start = Label { place: place_in(command, scope), marks }

  proved require known.options == scope.options
  proved require lists_options(options, @options.keys(), @values.keys(), scope, marks)
  proved require lists_subcommands(subcommands, @labels, command.subcommands, scope, marks)
  claim @labels.get(result) == start and @extends(old self)

  var value: Size = no_value, next: Size? = dead_end, after_marker: Size = dead_end
  if command.rest is some(rest) {
    value = @add_value(rest, known)
    next = none
    after_marker = @add_state(
      State { value, next, menu: none },
      proof_only(start.skipping(command.arguments.size).ended()),
    )
  }

  for at, argument in reverse command.arguments {
    invariant @is_ready(start.skipping(at), value, next, after_marker) and @extends(old self)

    proof listing_lasts(options, old self, self, scope, marks)
    menu = Menu { options, subcommands: [], after_marker }
    next = @add_state(State { value, next, menu }, proof_only(start.skipping(at + 1)))
    value = @add_value(argument, known)
    after_marker = @add_state(
      State { value, next: after_marker, menu: none },
      proof_only(start.skipping(at).ended()),
    )
  }

  // No subcommand can follow an argument, so even one that repeats has to leave the first state.
  proof listing_lasts(options, old self, self, scope, marks)
  if next is none and not subcommands.is_empty() {
    menu = Menu { options, subcommands: [], after_marker }
    next = @add_state(State { value, next, menu }, proof_only(start.skipping(0)))
  }

  prove if command.subcommands.first() is some(first) {
    has_name(first, first.name.bytes) and subcommands.size > 0
  }

  @add_state(
    State { value, next, menu: Menu { options, subcommands, after_marker } },
    proof_only(start),
  )
}

fn Builder.add_state(edit self, take state: State, label: ProofOnly<Label>) -> Size {
  proved require has_sound_links(state, @states, @states.size)
  proved require stands_for(state, @states.size, @labels + [label], @options.keys(), @values.keys())
  claim result == old @states.size and @states == old @states + [old state]
  claim @labels == old @labels + [label] and @extends(old self)
  claim @options.keys() == old @options.keys() and @values.keys() == old @values.keys()

  @states.push(state)
  @labels = proof_only(@labels + [label])
  @states.size - 1
}

fn Builder.add_value(edit self, value: Value, known: Known) -> Size {
  claim holds_value(
    @values.keys(),
    result,
    Declared { value, nameable: known.options },
    known.marks,
  ) and @extends(old self)

  row = ValueRow {
    choices: tidy_choices(value.choices),
    paths: tidy_paths(value.paths),
    source: value.source.map(source => source_row(source, known)),
  }

  intern(edit @values, row)
}

fn source_row(source: Source, known: Known) -> SourceRow {
  arguments = source.arguments.map(argument => {
    ArgumentRow { origin: origin_row(argument.origin, known), flag: argument.flag }
  })

  SourceRow { program: source.program, arguments, time_limit: source.time_limit }
}

fn origin_row(origin: Origin, known: Known) -> OriginRow {
  claim is_origin_of(result, origin, known.options, known.marks)

  match origin {
    :fixed(word) => :fixed(word)
    :option(name) => {
      at = known.options.find_last_where(option => option.names.has(name))
        else panic("a validated source names an option")
      :option(known.marks[at])
    }
    :argument(position) => :argument(position)
    :typed => :typed
  }
}

fn tidy_choices(choices: [Choice]) -> List<Choice> {
  claim every word: Text {
    result.any(choice => choice.word == word) == choices.any(choice => choice.word == word)
  }

  var tidy = choices.map(choice => {
    Choice { word: choice.word, description: printable(choice.description) }
  })

  tidy.sort_by(choice => choice.word[..])
  tidy.dedup_by(choice => choice.word[..])
  tidy
}

fn tidy_paths(take paths: Paths?) -> Paths? {
  claim are_same_paths(result, old paths)

  if edit paths is some(:files(endings)) {
    endings.sort()
    endings.dedup()
  }

  paths
}
