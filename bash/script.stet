// Writes a fixed driver, followed by the tables that it reads, as bash arrays.
import ../engine/description { Paths }
import ../engine/source { output_limit }
import ../engine/tables { OptionRow, OriginRow, SourceRow, State, Tables, ValueRow }
import ./quoting { identifier, quote }

const header = "# Completions for bash, written by tabwright. Load this file with `source`.\n"
const start_code: Str = embed "start.bash"
const text_code: Str = embed "text.bash"
const answer_code: Str = embed "answer.bash"
const output_code: Str = embed "output.bash"
const word_code: Str = embed "word.bash"
const line_code: Str = embed "line.bash"
const readline_code: Str = embed "readline.bash"
const paths_code: Str = embed "paths.bash"
const run_code: Str = embed "run.bash"
const quote_code: Str = embed "quote.bash"
const after_code: Str = embed "after.bash"
const insert_code: Str = embed "insert.bash"
const lists_code: Str = embed "lists.bash"
const complete_code: Str = embed "complete.bash"
const tables_code: Str = embed "tables.bash"

// Each global name in the driver begins with this, which is replaced by the program's own prefix.
const placeholder = "TOOL_"

type Script { prefix: Text, text: Text }

// The script completes the program under its name and each of its aliases.
pub fn write_script(tables: Tables, name: Str, aliases: [Text]) -> Text {
  var script = Script { prefix: "_tabwright_{identifier(name)}__", text: header }

  // The start has to come first, as it turns aliases off.
  for code in [
    start_code,
    text_code,
    answer_code,
    output_code,
    run_code,
    word_code,
    line_code,
    readline_code,
    paths_code,
    quote_code,
    after_code,
    insert_code,
    lists_code,
    complete_code,
    tables_code,
  ] {
    script.add_code(code)
  }

  script.add_code("\\TOOL_begin_tables\n")
  script.text.add("{script.prefix}start={tables.start}\n")
  script.text.add("{script.prefix}output_limit={output_limit}\n")
  script.add_states(tables.states, tables.options)
  script.add_options(tables.options)
  script.add_values(tables.values)
  script.add_sources(tables.values.map(value => value.source))
  script.add_column("names", [copy name] + aliases)
  script.add_code("\\TOOL_end_tables\n")
  script.text
}

fn Script.add_states(edit self, states: [State], rows: [OptionRow]) {
  @add_column("state_value", states.map(state => "{state.value}"))
  @add_column("state_next", List.filled_by(states.size, id => "{states[id].next else id}"))
  @add_column("state_after_marker", states.map(state => optional_id(state.menu?.after_marker)))
  @add_column("state_options", states.map(state => id_list(state.menu?.options else [])))
  @add_column("state_required", states.map(state => id_list(required_at(state, rows))))

  groups = states.map(state => state.menu?.subcommands else [])
  subcommands = groups.flat_map(group => group)
  @add_column("state_subcommands", consecutive_ids(groups.map(group => group.size)))
  @add_column("subcommand_word", subcommands.map(each => each.word))
  @add_column("subcommand_description", subcommands.map(each => each.description))
  @add_column("subcommand_target", subcommands.map(each => "{each.target}"))
}

fn Script.add_options(edit self, rows: [OptionRow]) {
  @add_column("option_word", rows.map(row => row.word))
  @add_column("option_description", rows.map(row => row.description))
  @add_column("option_value", rows.map(row => optional_id(row.value)))
  @add_column("option_needs_value", rows.map(row => if row.needs_value { "1" } else { "" }))
  @add_column("option_mark", rows.map(row => "{row.mark}"))
  @add_column("option_hidden_by", rows.map(row => id_list(row.hidden_by)))
}

fn Script.add_values(edit self, values: [ValueRow]) {
  choices = values.flat_map(value => value.choices)
  @add_column("value_choices", consecutive_ids(values.map(value => value.choices.size)))
  @add_column("choice_word", choices.map(choice => choice.word))
  @add_column("choice_description", choices.map(choice => choice.description))

  endings = values.map(value => file_endings(value.paths))
  @add_column("value_paths", values.map(value => paths_name(value.paths)))
  @add_column("value_endings", consecutive_ids(endings.map(group => group.size)))
  @add_column("ending", endings.flat_map(group => group))
}

// There's a row for each value, which is empty if it has no source.
fn Script.add_sources(edit self, sources: [SourceRow?]) {
  @add_column("value_program", sources.map(source => source?.program else ""))
  @add_column(
    "value_seconds",
    sources.map(source => source.map(each => seconds(each.time_limit)) else ""),
  )

  groups = sources.map(source => source?.arguments else [])
  arguments = groups.flat_map(group => group)
  @add_column("value_arguments", consecutive_ids(groups.map(group => group.size)))
  @add_column("argument_origin", arguments.map(each => origin_cells(each.origin).0))
  @add_column("argument_key", arguments.map(each => origin_cells(each.origin).1))
  @add_column("argument_has_flag", arguments.map(each => if each.flag is none { "" } else { "1" }))
  @add_column("argument_flag", arguments.map(each => each.flag else ""))
}

// Every cell of every table is written here, so that none can miss being quoted.
fn Script.add_column(edit self, name: Str, cells: [Text]) {
  @text.add("{@prefix}{name}=({cells.map(cell => quote(cell)).join(" ")})\n")
}

fn Script.add_code(edit self, code: Str) { @text.add("\n{code.replace(placeholder, @prefix)}") }

fn required_at(state: State, rows: [OptionRow]) -> List<Size> {
  (state.menu?.options else []).filter(id => rows[id].is_required)
}

fn paths_name(paths: Paths?) -> Text {
  match paths {
    none => ""
    some(:files(_)) => "files"
    some(:folders) => "folders"
  }
}

fn file_endings(paths: Paths?) -> List<Text> {
  if paths is some(:files(endings)) { endings } else { [] }
}

fn origin_cells(origin: OriginRow) -> (Text, Text) {
  match origin {
    :fixed(word) => ("fixed", word)
    :option(mark) => ("option", "{mark}")
    :argument(position) => ("argument", "{position}")
    :typed => ("typed", "")
  }
}

// Bash counts a timeout's seconds in 32 bits, so one of over 68 years would wrap around.
fn seconds(limit: Duration) -> Text {
  micros = min(limit, Duration.from_seconds((1 << 31) - 1)).micros()
  "{micros / 1_000_000}.{(micros % 1_000_000).zero_pad(6)}"
}

expect seconds(2s) == "2.000000" and seconds(50us) == "0.000050"

fn optional_id(id: Size?) -> Text {
  if id is some(number) { "{number}" } else { "" }
}

// Bash has no nested arrays, so a cell holds several ids with spaces between them.
fn id_list(ids: [Size]) -> Text { ids.map(id => "{id}").join(" ") }

// Returns the ids of each group's rows, for groups of these sizes that are laid end to end.
fn consecutive_ids(sizes: [Size]) -> List<Text> {
  var cells = List<Text>(), first: Size = 0
  for size in sizes {
    cells.push(id_list(List.filled_by(size, at => first + at)))
    first += size
  }

  cells
}
