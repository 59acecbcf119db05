// Presses Tab on an empty word in an interactive bash, where some options are required.
import io
import tabwright { Command, Option, anything, compile, one_of }
import ../tests/keys { insert_all }
import ../tests/shell { check, to_typing, type_lines, use_programs, write_program }
import ../tests/ship { ship }

const lines: List<(Text, Text)> = [
  ("ship {insert_all}", "[--site][--token][deploy][status][upload]"),
  ("ship --site status {insert_all}", "[--site][status][--token][deploy][status][upload]"),
  ("ship deploy {insert_all}", "[deploy][--env][--tag][--token][-e][api][web]"),
  (
    "ship --token=t deploy -vedev --tag x {insert_all}",
    "[--token=t][deploy][-vedev][--tag][x][api][web]",
  ),
  (
    "ship deploy -edev --tag x --token=t --{insert_all}",
    "[deploy][-edev][--tag][x][--token=t][--force][--tag]",
  ),
  ("ship deploy w\t", "[deploy][web]"),
  ("ship deploy -e {insert_all}", "[deploy][-e][dev][prod]"),
  ("ship deploy --nope \t", "[deploy][--nope]"),
  ("ship deploy -- {insert_all}", "[deploy][--][api][web]"),
  ("ship status {insert_all}", "[status][--json][--token][-v]"),
  // The folder is empty.
  ("ship upload \t", "[upload][--token]"),
  ("ship upload \"\t", "[upload][--token]"),
  (": > a.txt; ship upload", "[upload]"),
  ("ship upload \t", "[upload]"),
  ("ship --token t upload \t", "[--token][t][upload][a.txt]"),
  ("ship upload < \t", "[upload]"),
  // The second Tab lists them.
  ("ship upload \t\t", "[upload]"),
  ("ship deploy \t\t", "[deploy]"),
  // A file may have an option's name.
  (": > ./--token; ship upload", "[upload]"),
  ("ship upload \t\t", "[upload]"),
  ("ship upload {insert_all}", "[upload][--token][./--token][a.txt]"),
  ("ids a {insert_all}", "[a][--id][x]"),
  ("ids b \t", "[b][x]"),
  ("ids odd \t", "[odd][--$(>ran)]"),
]

fn with_option(name: Str, option: Str, is_required: Bool) -> Command {
  Command { name, options: [Option { names: [option], is_required }], arguments: [one_of(["x"])] }
}

fn ids() -> Command {
  odd = Command { ..with_option("odd", "--$(>ran)", true), arguments: [anything()] }
  Command {
    name: "ids",
    subcommands: [with_option("a", "--id", true), with_option("b", "--id", false), odd],
  }
}

fn main() {
  script = compile(ship()).bash_script() + compile(ids()).bash_script()
  functions = `ship() { tool "$@"; }; ids() { tool "$@"; }`
  typing = to_typing(lines)
  for settings in ["", "set -u -f; shopt -s nocasematch extglob failglob; IFS=1"] {
    io.with_temp_folder(folder => {
      write_program(folder, "lister", "echo api")
      screen = type_lines(folder, script, "{use_programs}; {functions}; {settings}", typing)
      check("a second Tab lists files too", "{screen.contains("\n--token  a.txt")}", "true")
      has_both = screen.contains("\n--token    ./--token  a.txt")
      check("a file is listed apart from the option of its name", "{has_both}", "true")
      has_descriptions =
        screen.contains("--env    (Where to)") and screen.contains("-e       (Where to)")
      check("a second Tab lists descriptions", "{has_descriptions}", "true")
    })
  }
}
