// Checks that the script splits random lines into the words that bash itself passes to a program. A
// word too many or too few would make an option's value look like a subcommand.
import io
import random { Rng }
import shlex
import tabwright { Command, compile }
import ../tests/shell { check, run_bash }

const line_count = 3000

// Parts of a word that the script has to read exactly.
const literals: List<Text> = [
  "a",
  "--",
  "-f=",
  "7",
  "'7'",
  `\7`,
  "é",
  "x:y@z",
  "''",
  `""`,
  "'a b'",
  `"a b"`,
  `'"'`,
  `"'"`,
  `'\'`,
  `"\\"`,
  `"\a"`,
  `"\""`,
  `"\$x"`,
  "'$x`'",
  `"<>("`,
  `\ `,
  `\'`,
  `\"`,
  `\\`,
  `\>`,
  `\(`,
  "a\\\nb",
  "\"a\\\nb\"",
  "'a\\\nb'",
  `$'X \\'`,
  `$''`,
  `$'it\'s'`,
  `$'"$x(\n'`,
  `$'\303\251\047\x2d\001\177\q'`,
  `$'a\0b'`,
  `"$known"`,
  "$known/",
]

// Parts that it can't work out, and only has to find the end of. None gives an empty word.
const expansions: List<Text> = [
  "$(echo X)",
  `"$(echo "X )" ')')"`,
  "$( (echo X) )",
  "`echo X`",
  "\"`echo 'X \"'`\"",
  "$\{none-X}",
  `"${none-X y}"`,
  "X$((1 + (2)))",
  "<(: a b)",
  `"X$1/"`,
  "X$/",
]

const gaps: List<Text> = [
  " ",
  " ",
  " ",
  " ",
  "  ",
  "\t",
  " \\\n",
  " \\\n ",
  " 3>log ",
  " 3>> 'a log' ",
  " <run.bash ",
  " 3>| log ",
  " 3<&0 ",
  " 3<>log ",
  " <<< 'a b' ",
  "<run.bash ",
  "<&0 ",
  " \{fd}<&- ",
  " \\\n3<&0 ",
]

// Prints both readings of a line, with an X for each word that the second argument has an X for.
const compare_code = """
  set -euf
  source ./tool.bash
  known=here fd=9
  declare -A _tabwright_tool__variables=([known]=$known)
  show() \{
    local at=0 word
    for word; do
      if [[ $\{unknown:at++:1} == X ]]; then word=X; fi
      printf '[%q]' "$word"
    done
    echo
  }
  compare() \{
    line=$1 unknown=$2
    _tabwright_tool__split_line
    show "$\{words[@]}"
    eval "show $1"
  }
  """

fn pick(edit rng: Rng, parts: [Text]) -> Text { rng.choice(parts) else panic("there are parts") }

// Returns a call of `compare`.
fn sample_request(edit rng: Rng) -> Text {
  var line = "", unknown = ""
  for _ in 0..rng.between(1, 5) {
    var parts = List.filled_by(rng.between(1, 3), _ => pick(edit rng, literals))
    has_expansion = rng.chance(0.2)
    if has_expansion {
      parts.insert(rng.below(parts.size + 1), pick(edit rng, expansions))
    }

    gap = pick(edit rng, gaps)
    line.add(parts.join("") + gap)

    // The 7 of 7<&0 isn't a word.
    if gap.starts_with("<") and parts.all(part => part == "7") { continue }
    unknown.add(if has_expansion { "X" } else { "-" })
  }

  "compare {shlex.quote(line)} {unknown}"
}

fn main() {
  var rng = random.new(1)
  requests = List.filled_by(line_count, _ => sample_request(edit rng))
  io.with_temp_folder(folder => {
    io.save("{folder}/tool.bash", compile(Command { name: "tool" }).bash_script(), durable: false)
    printed = run_bash(folder, "{compare_code}\n{requests.join("\n")}\n")
    found = printed.lines()
    for at, request in requests { check(request, found[at * 2], found[at * 2 + 1]) }
  })
}
