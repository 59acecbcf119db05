// Presses Tab in a shell where the user has aliases and functions with the names of bash's own.
import io
import tabwright { Command, compile, listed_by }
import ../tests/shell { Typing, type_lines, use_programs, write_program }

// `lister` prints a word, and then does whatever $ACT says.
const lister = `echo $$ > ../pid; echo web; eval "$ACT"`

// A name, and how it's defined.
const definitions: List<(Text, Text)> = [
  ("exit", "exit() \{ touch ran; }"),
  ("exit", "alias exit='history -a; exit'"),
  ("echo", "alias echo='echo -n'"),
]

fn try_source(folder: Path, name: Str, definition: Str, is_loaded_again: Bool) {
  load = if is_loaded_again { "source ../tool.bash" } else { "" }
  setup = "{use_programs}; export ACT= began=\n{definition}\ntype {name} > ../type\n{load}"
  script = compile(Command { name: "tool", rest: listed_by("lister") }).bash_script()
  _ = type_lines(
    folder,
    script,
    setup,
    [
      Typing { keys: "tool \t", expected: "[web]" },
      Typing { keys: "ACT='exit 1'\ntool \t", expected: "[]" },
      Typing { keys: "ACT='exec sleep 9' began=$SECONDS\ntool \t", expected: "[]" },
      // A busy machine gets a few seconds more.
      Typing { keys: "tool $((SECONDS - began >= 2 && SECONDS - began < 7))", expected: "[1]" },
      Typing {
        keys: `sleep 0.2; tool "$(grep -s '^State:.[^Z]' /proc/$(< ../pid)/status)"`,
        expected: "[]",
      },
      Typing { keys: "tool \"$(type {name} | diff ../type -)\"", expected: "[]" },
      Typing { keys: "unalias -a; unset -f {name}; tool", expected: "[]" },
    ],
    has_terminal: true,
  )
}

fn main() {
  io.with_temp_folder(folder => {
    write_program(folder, "lister", lister)
    for (name, definition) in definitions {
      for is_loaded_again in [true, false] { try_source(folder, name, definition, is_loaded_again) }
    }
  })
}
