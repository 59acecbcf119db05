// Presses Tab in a shell where the user has aliases and functions with the names of bash's own.
import io
import tabwright { Command, Option, compile, file, listed_by, one_of }
import ../tests/keys { at_cursor, bind_menu, insert_all, menu_next }
import ../tests/shell {
  Typing, check, run_bash, to_typing, type_lines, use_programs, write_program,
}

// `lister` prints a word, and then does whatever $ACT says.
const lister = `echo $$ > ../pid; echo web; eval "$ACT"`

// A name, and how it's defined.
const definitions: List<(Text, Text)> = [
  ("exit", "exit() \{ touch ran; }"),
  ("exit", "alias exit='history -a; exit'"),
  ("echo", "alias echo='echo -n'"),
]

fn try_source(folder: Path, name: Str, definition: Str, is_loaded_again: Bool) {
  load = if is_loaded_again { "source ../tool.bash" } else { "" }
  setup = "{use_programs}; export ACT= began=\n{definition}\ntype {name} > ../type\n{load}"
  script = compile(Command { name: "tool", rest: listed_by("lister") }).bash_script()
  _ = type_lines(
    folder,
    script,
    setup,
    [
      Typing { keys: "tool \t", expected: "[web]" },
      Typing { keys: "ACT='exit 1'\ntool \t", expected: "[]" },
      Typing { keys: "ACT='exec sleep 9' began=$SECONDS\ntool \t", expected: "[]" },
      // A busy machine gets a few seconds more.
      Typing { keys: "tool $((SECONDS - began >= 2 && SECONDS - began < 7))", expected: "[1]" },
      Typing {
        keys: `sleep 0.2; tool "$(grep -s '^State:.[^Z]' /proc/$(< ../pid)/status)"`,
        expected: "[]",
      },
      Typing { keys: "tool \"$(type {name} | diff ../type -)\"", expected: "[]" },
      Typing { keys: "unalias -a; unset -f {name}; tool", expected: "[]" },
    ],
    has_terminal: true,
  )
}

fn tool() -> Command {
  Command {
    name: "tool",
    options: [
      Option { names: ["-v", "--verbose"] },
      Option { names: ["-t", "--to"], takes: :value(file([".md"])), is_required: true },
    ],
    subcommands: [
      Command { name: "pick", rest: one_of(["it's", "x(1", "x[2"]) },
      Command { name: "list", rest: listed_by("lister") },
    ],
  }
}

// `_define` gives every builtin, keyword and word of the script a meaning that creates `ran`.
// `_undo` removes them, after noting what they are by then. These functions are read before there
// are any aliases.
const define_code = """
  tool() \{ \{ builtin printf '[%s]' "$@"; builtin echo; } >> "$GOT"; }
  mapfile -t NAMES < <(\{ compgen -bk; grep -oE '\\b[a-z]+\\b' ../tool.bash; } | sort -u | grep -vx tool)
  _show() \{ builtin shopt expand_aliases; builtin alias; builtin declare -f -- "$\{NAMES[@]}"; }
  define_function() \{ [[ $1 == builtin ]] || builtin eval "function $1 \{ >> ~/ran; }"; }
  define_alias() \{ builtin alias -- "$1=>> ~/ran; "; }
  _define() \{ for NAME in "$\{NAMES[@]}"; do "define_$1" "$NAME"; done; _show > ../defined; }
  _undo() \{ _show > ../left; builtin unalias -a; builtin unset -f -- "$\{NAMES[@]}"; }
  mkdir docs; touch docs/\{a,b}.md; export ACT= NAME=; {bind_menu(["skip-completed-text"])}
  """

// Between them, these take every way through the script.
const requests: List<(Text, Text)> = [
  ("tool p\ti\t", "[pick][it's]"),
  (at_cursor("tool pick 'i|' z", "\t"), "[pick][it's][z]"),
  ("tool pick x\t\t\t\\[\t", "[pick][x[2]"),
  ("tool pick \"x{menu_next}{menu_next}", "[pick][x[2]"),
  ("tool {insert_all}", "[--to][-t][list][pick]"),
  ("tool -vtdo\ta\t", "[-vtdocs/a.md]"),
  ("tool -t $'\\x64'ocs/{insert_all}", "[-t][docs/a.md][docs/b.md]"),
  ("NAME=docs\ntool 2> /dev/null --to=$NAME/b\t--v\t", "[--to=docs/b.md][--verbose]"),
  ("tool --to=~/do\t", "[--to=~/docs/]"),
  ("tool --nope p\t", "[--nope][p]"),
  ("ACT='printf \"wé\\\\0\\nwé\\tx\\1\"'\ntool list w{insert_all}", "[list][web][wé]"),
  ("ACT='sleep 9 & exit 1'\ntool list w\t", "[list][w]"),
  ("ACT=yes\ntool list w\t", "[list][w]"),
  ("ACT='sleep 9'\ntool list w\t", "[list][w]"),
  ("_undo; tool \"$(diff ../defined ../left)\"", "[]"),
]

const reload = `\builtin source ../tool.bash`

fn try_every_name(folder: Path, kind: Str, load: Str, settings: Str) {
  setup = "{use_programs}\n{define_code}\n{settings}"
  var lines = to_typing(requests)
  lines.insert(0, Typing { keys: "_define {kind}\n{load}\ntool", expected: "[]" })
  _ = type_lines(folder, compile(tool()).bash_script(), setup, lines, has_terminal: true)
}

// In case the requests miss a line, this looks for a builtin that the script calls by its bare
// name.
fn find_bare_builtins(folder: Path) {
  io.save("{folder}/tool.bash", compile(tool()).bash_script(), durable: false)
  found = run_bash(folder, """
    source ./tool.bash
    names=$(compgen -b | grep -vx builtin | sed 's/[.[]/[&]/' | paste -sd '|')
    declare -f | sed -E "s/builtin ($names)|[?] .* : //g" | grep -E "(^|[ (])($names)([ ;)]|$)" || true
    """)

  check("builtins that a function could replace", found, "")
}

// Nothing can reach a builtin past this function, so the script has to do nothing at all.
fn hide_builtin(folder: Path) {
  _ = type_lines(folder, compile(tool()).bash_script(), "", [
    Typing { keys: "builtin() \{ > ran; }\ntool p\t", expected: "[p]" },
    Typing { keys: "source ../tool.bash\ntool p\t", expected: "[p]" },
    Typing { keys: "unset -f builtin\ntool p\t", expected: "[pick]" },
  ])
}

fn main() {
  for kind in ["alias", "function"] {
    for (load, settings) in [
      ("", ""),
      (reload, "shopt -s nocasematch"),
      (reload, "shopt -u expand_aliases"),
    ] {
      io.with_temp_folder(folder => {
        write_program(folder, "lister", lister)
        try_every_name(folder, kind, load, settings)
      })
    }
  }

  io.with_temp_folder(folder => {
    find_bare_builtins(folder)
    hide_builtin(folder)
    write_program(folder, "lister", lister)
    for (name, definition) in definitions {
      for is_loaded_again in [true, false] { try_source(folder, name, definition, is_loaded_again) }
    }
  })
}
