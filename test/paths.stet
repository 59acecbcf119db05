// Presses Tab in an interactive bash, where an argument or an option's value names a file.
import io
import tabwright { Choice, Command, Option, Value, anything, compile, file, folder }
import ../tests/keys { at_cursor, backspace, insert_all, list_all, quotes, to_line_start }
import ../tests/shell { Typing, check, lowercase_words, run_bash, to_typing, type_lines }

fn tool() -> Command {
  Command {
    name: "tool",
    options: [
      Option { names: ["-c", "--config"], takes: :value(file([".toml", ".yaml"])) },
      Option { names: ["-e"], takes: :value(file(["*", "$(>ran)", "[x]"])) },
      Option { names: ["-C"], takes: :value(folder()) },
      Option { names: ["-m"], takes: :value(anything()) },
    ],
    rest: Value { ..file(), choices: [Choice { word: "HEAD" }, Choice { word: "twin;x" }] },
  }
}

const make_files = """
  mkdir -p work/\{docs,'my src',odd,only,shy}; cd work
  touch app.toml app.txt Apple.toml docs/\{one.md,two.md,.secret} dots.txt 'my src/main file.c'
  touch odd/\{'a$(>ran)','b`>ran`',"c';>ran;'",'d";>ran;"',$'e\\n>ran',$'i\\n@x','f*','g!!','h$x'}
  mkdir odd/$'k\\47\\n'; touch odd/\{$'j\\n>ran #',$'k\\47\\n/inside'}
  touch 'twin;x' only/-x.toml deploy.yaml deploy.yaml.bak shy/\{.hidden,seen}
  """

const lines: List<(Text, Text)> = [
  ("tool app.tx\tH\t", "[app.txt][HEAD]"),
  ("tool -c a\t", "[-c][app.toml]"),
  ("tool --config=a\t", "[--config=app.toml]"),
  ("tool -ca\t", "[-capp.toml]"),
  ("tool -c do\t", "[-c][docs/]"),
  ("tool -c dep\t", "[-c][deploy.yaml]"),
  // An ending is plain text, and neither a pattern nor code.
  ("tool -e odd/a\t", "[-e][odd/a$(>ran)]"),
  ("tool -e odd/f\t", "[-e][odd/f*]"),
  ("tool -e odd/h\t", "[-e][odd/h]"),
  ("tool -C do\t\t", "[-C][docs/]"),
  ("tool -m ap\t", "[-m][ap]"),
  ("tool my\t\t", "[my src/main file.c]"),
  ("tool 'my\t\t", "[my src/main file.c]"),
  ("tool docs/.s\t", "[docs/.secret]"),
  ("tool shy/\t", "[shy/seen]"),
  ("tool docs/..\tapp.to\t", "[docs/../app.toml]"),
  ("tool docs/\t\to\t", "[docs/one.md]"),
  // These go back to the start of the line, to set HOME for that line alone.
  ("tool ~/docs/o\t){to_line_start}(HOME=h; ", "[h/docs/one.md]"),
  ("tool -C ~/do\t){to_line_start}(HOME=h; ", "[-C][h/docs/]"),
  ("tool $HOME/docs/t\t){to_line_start}(HOME=h; ", "[h/docs/two.md]"),
  ("tool --config=~/a\t", "[--config=~/app.toml]"),
  ("tool $HOME\t){to_line_start}(HOME=h; ", "[h]"),
  ("tool $(echo docs)/o\t", "[docs/o]"),
  ("tool < odd/h\tH\t", "[HEAD]"),
  // A choice that's also a file's name counts as one reply, which Readline may insert from a list.
  ("tool twz\t{backspace}{list_all}\t", "[twin;x]"),
  // Alt-* inserts every candidate, and removes the quote that was open.
  ("tool 'odd/a{insert_all}", "[odd/a$(>ran)]"),
  ("tool --config=d{insert_all}", "[--config=deploy.yaml][--config=docs/]"),
  ("tool \"$HOME/docs/{insert_all}){to_line_start}(HOME=h; ", "[h/docs/one.md][h/docs/two.md]"),
  ("tool --config=z{insert_all}", "[--config=z]"),
  (at_cursor("tool 'odd/a|'", insert_all), "[odd/a]"),
  // A line break would end a comment, whatever quotes it's in.
  ("tool # 'odd/j\t", "[]"),
  // Tab goes on from a name that it had to write with $'...'.
  ("tool odd/k\t\t", "[odd/k'\\n/inside]"),
  ("tool 'odd/k\t\t", "[odd/k'\\n/inside]"),
  ("tool \"odd/k\t\t", "[odd/k'\\n/inside]"),
  // Tab changes neither the last argument nor the last background job.
  (": last\ntool H\t$_", "[HEAD][last]"),
  (": & : \"$!\"\ntool H\t\"$(($! - _))\"", "[HEAD][0]"),
  ("cd only; tool", "[]"),
  ("tool -c \t", "[-c][./-x.toml]"),
  ("tool -- -\t", "[--][-x.toml]"),
  ("cd ..; tool", "[]"),
]

fn typing() -> List<Typing> {
  var all = to_typing(lines)
  for name in [
    "a$(>ran)", "b`>ran`", "c';>ran;'", "d\";>ran;\"", "e\\n>ran", "f*", "g!!", "h$x", "i\\n@x",
    "j\\n>ran #",
  ] {
    for quote in quotes {
      all.push(Typing { keys: "tool {quote}odd/{name[..1]}\t", expected: "[odd/{name}]" })

      // Whatever is inserted into a comment stays in it. Bash doesn't show the script the second #.
      for start in ["tool # ", "tool #; tool "] {
        for key in ["\t", insert_all] {
          all.push(Typing { keys: "{start}{quote}odd/{name[..1]}{key}", expected: "[]" })
        }
      }
    }

    for home in ["~/", "~/'", "$HOME/", "\"$HOME/", "\"$HOME\"/"] {
      keys = "tool {home}odd/{name[..1]}\t){to_line_start}(HOME=h; "
      all.push(Typing { keys, expected: "[h/odd/{name}]" })
    }
  }

  all
}

// The user may have a variable with the same name as any of the script's, so this tries every
// lowercase word that the script has.
fn complete_in_variables(place: Path, script: Str) {
  names = lowercase_words(script)
  var all = names.map(name => Typing { keys: "tool ${name}/o\t", expected: "[docs/one.md]" })
  all.push(Typing { keys: ": docs\ntool $_/o\t", expected: "[docs/one.md]" })
  _ = run_bash(place, make_files)
  _ = type_lines(place, script, names.map(name => "{name}=docs").join(" "), all)
}

fn complete_links(place: Path) {
  options = [Option { names: ["-C"], takes: :value(folder()) }]
  script = compile(Command { name: "tool", options, rest: file() }).bash_script()
  _ = type_lines(place, script, "mkdir real; touch real/a.txt; ln -s real link; ln -s none gone", [
    Typing { keys: "tool -C l\t", expected: "[-C][link/]" },
    Typing { keys: "tool l\t\t", expected: "[link/a.txt]" },
    Typing { keys: "tool g\t", expected: "[gone]" },
    Typing { keys: "tool -C g\t", expected: "[-C][g]" },
  ])
}

fn complete_in_vi_mode(place: Path) {
  script = compile(Command { name: "tool", rest: file() }).bash_script()
  all = quotes.map(quote => Typing { keys: "tool {quote}i\t", expected: "[it's here.txt]" })

  _ = type_lines(place, script, `touch "it's here.txt"; set -o vi`, all, has_terminal: true)
}

fn main() {
  script = compile(tool()).bash_script()
  io.with_temp_folder(place => complete_in_variables(place, script))
  io.with_temp_folder(place => complete_links(place))
  io.with_temp_folder(place => complete_in_vi_mode(place))
  for settings in [
    "",
    "set -u -f; shopt -s dotglob nocaseglob failglob; GLOBIGNORE='*.toml'; IFS=1",
  ] {
    io.with_temp_folder(place => {
      _ = run_bash(place, make_files)
      screen = type_lines(place, script, settings, typing())
      check("a second Tab lists file names", "{screen.contains("\none.md  two.md")}", "true")
    })
  }
}
