// Presses Tab in a terminal, where the source fails in each way that it can, or only just doesn't.
import io
import shlex
import tabwright { Command, Source, Value, compile }
import ../tests/keys { discard_line, insert_all }
import ../tests/kube { kube }
import ../tests/shell { Typing, check, run_bash, type_lines, use_programs, write_program }

// `lister` does whatever $ACT says. `nap` is a child that notes its process id, and sleeps.
const lister = `echo $$ >> ../pids; echo web; echo complaint >&2; eval "$ACT"`
const nap = `echo $$ >> ../pids; exec sleep 60`

// `left` prints the processes that still run after up to a second, and `took` the whole seconds
// since `start`.
const setup = """
  {use_programs}; kube() \{ tool "$@"; }; export ACT
  start() \{ : > ../pids; began=$\{EPOCHREALTIME/.}; }
  took() \{ echo $((($\{EPOCHREALTIME/.} - began) / 1000000)); }
  alive() \{ for pid in $(< ../pids); do grep -ls '^State:.[^Z]' /proc/$pid/status; done; }
  left() \{ for _ in \{1..10}; do [[ $(alive) ]] && sleep 0.1; done; alive; }
  began= job=; : & job=$!; wait
  """

const without = "[logs][all][help]"
const with_web = "[logs][all][help][web]"

// What the source does after it prints `web`, the suggestions, and the least seconds that it takes.
const acts: List<(Text, Text, Int)> = [
  ("true", with_web, 0),
  ("exit 1", without, 0),
  ("kill -KILL $$", without, 0),
  ("nap & wait", without, 2),
  ("trap '' TERM HUP INT; exec >&-; nap", without, 2),
  ("timeout 60 setsid -w nap", without, 2),
  ("nap & sleep 0.2; exit 1", without, 0),
  ("kill -STOP $$", without, 2),
  ("yes", without, 0),
  ("cat /dev/zero", without, 0),
  ("head -c 999996 /dev/zero | tr -c x '\\t'", with_web, 0),
  ("head -c 999997 /dev/zero | tr -c x '\\t'", without, 0),
]

fn try_act(act: Str, expected: Str, seconds: Int) -> List<Typing> {
  [
    Typing {
      keys: "ACT={shlex.quote(act)}; start; : last\nkube logs {insert_all}$_ $(($! - job))",
      expected: "{expected}[last][0]",
    },
    // A busy machine gets a few seconds more.
    Typing {
      keys: "tool $(($(took) >= {seconds} && $(took) < 6)) \"$(left)\" \"$(jobs)\"",
      expected: "[1][][]",
    },
  ]
}

fn try_all(folder: Path, program: Command, lines: [Typing]) {
  screen = type_lines(folder, compile(program).bash_script(), setup, lines, has_terminal: true)

  // The only job is the one in `setup`.
  noise = screen.lines().filter(line => {
    ["complaint", "Killed", "Terminated", "Stopped", "[2]", "not found"].any(
      word => line.contains(word)
    )
  })

  check("messages", noise.join("\n"), "")
}

fn try_kube(folder: Path) {
  var lines = acts.flat_map(((act, expected, seconds)) => try_act(act, expected, seconds))
  lines.extend([
    // A source that succeeds may leave a child, even one that holds on to its output.
    Typing { keys: "ACT='nap & sleep 0.2'; start\nkube logs {insert_all}", expected: with_web },
    Typing { keys: "tool $(left | wc -l); kill $(tail -1 ../pids)", expected: "[1]" },
    // This sends what Ctrl-C does, to the terminal's foreground group.
    // After Ctrl-C in any completion, bash 5.2 drops the next line's first character.
    Typing {
      keys: "ACT='nap & sleep 0.2; kill -INT -$(cut -d\\  -f8 /proc/$$/stat); wait'; start\n"
        + "kube logs \t{discard_line}  tool \"$(left)\"",
      expected: "[]",
    },
    Typing {
      keys: "rm ../bin/lister; lister() \{ echo web; }; alias lister='echo web'\nkube logs {insert_all}",
      expected: without,
    },
  ])

  try_all(folder, kube(), lines)
}

fn source(name: Str, program: Str, time_limit: Duration) -> Command {
  Command { name, rest: Value { paths: :folders, source: Source { program, time_limit } } }
}

fn try_others(folder: Path) {
  _ = run_bash(folder, "mkdir -p work/docs")
  subcommands = [
    source("hasty", "lister", 100ms),
    source("patient", "lister", Duration.from_seconds(1 << 32)),
    source("builtin", "shopt", 2s),
  ]

  try_all(folder, Command { name: "tool", subcommands }, [
    Typing { keys: "ACT='sleep 1'\ntool hasty {insert_all}", expected: "[hasty][docs/]" },
    Typing {
      keys: "ACT='sleep 2.5'\ntool patient {insert_all}",
      expected: "[patient][docs/][web]",
    },
    Typing { keys: "tool builtin {insert_all}", expected: "[builtin][docs/]" },
  ])
}

fn main() {
  for is_kube in [true, false] {
    io.with_temp_folder(folder => {
      write_program(folder, "lister", lister)
      write_program(folder, "nap", nap)
      if is_kube { try_kube(folder) } else { try_others(folder) }
    })
  }
}
