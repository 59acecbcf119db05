// Completes in locales where a character's later bytes may look like ASCII, such as a backslash.
// There, the end of a word that was written for another locale can join up with its quoting.
import codec
import io
import random { Rng }
import tabwright { Command, compile, file, fixed, listed_by, one_of }
import ../tests/keys { bind_menu, insert_all, menu_next, quote_marks, quotes }
import ../tests/shell { Mismatch, Typing, run_bash, type_lines }

const locales: List<Text> = ["zh_CN.GBK", "zh_CN.GB18030", "zh_TW.BIG5", "ja_JP.SHIFT_JIS"]
const cannot_run = "there are no sources to build the locales from"

// The words aren't all UTF-8, so `tool` prints them in hex.
const print_hex =
  `tool() { printf '[%s]' "$@" | od -An -v -tx1 | tr -d ' \n' >> "$GOT"; echo >> "$GOT"; }`

fn typing(keys: Str, words: [[u8]]) -> Typing {
  Typing { keys, expected: codec.hex(words.flat_map(word => concat(["[", word, "]"]))) }
}

fn make_files(folder: Path, paths: [List<u8>]) {
  names = paths.map(path => "$'{path.map(byte => "\\x{byte.hex(2)}").join("")}'")
  _ = run_bash(folder, """
    export LC_ALL=C; rm -rf work; mkdir work; cd work
    for path in {names.join(" ")}; do
      if [[ $path == */* && ! -d $\{path%/*} ]]; then mkdir "$\{path%/*}"; fi
      : > "$path"
    done
    """)
}

fn complete(folder: Path, locale: Str, program: Command, lines: [Typing]) {
  locale_variables = "LOCPATH=\"$PWD/..\" LANG={locale} LC_MESSAGES=C"
  _ = type_lines(
    folder,
    compile(program).bash_script(),
    "{print_hex}; {bind_menu()}",
    lines,
    locale_variables: locale_variables,
  )
}

fn complete_one_word(folder: Path, locale: Str) {
  word = "z中$(>ran)"
  make_files(folder, [copy word.bytes])
  lines = quotes.map(quote => typing("tool {quote}z\t", [word]))
  for rest in [file(), one_of([word]), listed_by("echo", [fixed(word)])] {
    complete(folder, locale, Command { name: "tool", rest }, lines)
  }

  // This is z中 a.txt in GBK.
  name = concat(["z", [0xd6, 0xd0], " a.txt"])
  make_files(folder, [copy name])
  complete(folder, locale, Command { name: "tool", rest: file() }, [typing("tool \"z\t", [name])])
}

// Alt-* has to repeat what comes before an open quote. Here that's one character, which ends in a
// backslash's byte. The % key is bound to type it.
fn repeat_start_of_word(folder: Path, locale: Str) {
  (first, second) = (concat([[0xe0], `\1z`]), concat([[0xe0], `\2z`]))
  make_files(folder, [copy first, copy second])
  bind = `bind '"%": "\340\\"'`
  lines = quote_marks.map(quote => typing("{bind}\ntool %{quote}{insert_all}", [first, second]))
  complete(folder, locale, Command { name: "tool", rest: file() }, lines)
}

// In GB18030, the first choice ends in half of a character of four bytes.
fn load_script(folder: Path, locale: Str) {
  complete(folder, locale, Command { name: "tool", rest: one_of(["z中1", "$(>ran)", "中2"]) }, [
    typing("tool 'z\t$\{LC_ALL-unset}", ["z中1", "unset"]),
    typing("LC_ALL=$LANG; . ../tool.bash; tool $LC_ALL; unset LC_ALL", [locale]),
  ])
}

// Each of these is text in UTF-8, and some end in half a character of the other locales.
const text_parts: List<Text> = [
  "中",
  "中",
  "é",
  "文件",
  "1",
  "a",
  " ",
  "\\",
  "'",
  "\"",
  "!",
  "@",
  "|",
  "\{",
  ";",
  "$(>ran)",
  "`>ran`",
]

// A file's name may also have a line break, a byte that begins a character in all of the locales,
// or a whole character of GB18030.
fn sample_name(edit rng: Rng) -> List<u8> {
  parts = List.filled_by(rng.between(1, 5), _ => match rng.below(10) {
    0 | 1 | 2 => concat([[0xe0]])
    3 => if rng.chance(0.5) { copy "\n".bytes } else { concat([[0x81, 0x30, 0x89, 0x38]]) }
    else => copy text_parts[rng.below(text_parts.size)].bytes
  })

  parts.join("")
}

fn sample_text(edit rng: Rng) -> Text {
  List.filled_by(rng.between(1, 4), _ => text_parts[rng.below(text_parts.size)]).join("")
}

// The candidates are `word` and then 1z or 2z. Each way of inserting them has to give those bytes,
// and leave no quote open for the word that's typed next.
fn complete_pair(name: Str, start: Str, word: [u8]) -> List<Typing> {
  prefix = concat([start, word])
  (first, second) = (concat([prefix, "1z"]), concat([prefix, "2z"]))
  later = "x$(>ran) #"
  quotes.flat_map(quote => {
    line = "tool {name} {quote}{start}"
    [
      typing("{line}\t{quote} '{later}'", [name, prefix, later]),
      typing("{line}\t2\t'{later}'", [name, second, later]),
      typing("{line}{menu_next}{menu_next}", [name, second]),
      typing("{line}{insert_all}", [name, first, second]),
    ]
  })
}

fn complete_samples(folder: Path, locale: Str, seed: Int) {
  var rng = random.new(u64(seed)), paths = List<List<u8>>(), lines = List<Typing>()
  var program = Command { name: "tool", subcommands: [Command { name: "file", rest: file() }] }
  for at in 0..8 {
    word = sample_text(edit rng)
    (first, second) = ("{word}1z", "{word}2z")
    source = listed_by("printf", [fixed(`%s%s\n`), fixed(word), fixed("1z"), fixed(second)])
    program.subcommands.extend([
      Command { name: "choice{at}", description: word, rest: one_of([first, second]) },
      Command { name: "source{at}", rest: source },
    ])

    for kind in ["choice", "source"] { lines.append(complete_pair("{kind}{at}", "", word.bytes)) }
  }

  for at in 0..32 {
    name = sample_name(edit rng)
    paths.extend([concat(["{at}/", name, "1z"]), concat(["{at}/", name, "2z"])])
    lines.append(complete_pair("file", "{at}/", name))
  }

  make_files(folder, paths)
  complete(folder, locale, program, lines)
}

fn main() {
  io.with_temp_folder(folder => {
    if run_bash(folder, "ls /usr/share/i18n/locales/zh_CN 2> /dev/null || true").is_empty() {
      skip_file = Env.get("SKIP_FILE") else fail Mismatch { report: cannot_run }
      io.save("{skip_file}", cannot_run)
      return
    }

    for seed, locale in locales {
      _ = run_bash(
        folder,
        "name={locale}; localedef --no-warnings=ascii -i $\{name%.*} -f $\{name#*.} ./$name",
      )
      complete_samples(folder, locale, seed)
      complete_one_word(folder, locale)
      load_script(folder, locale)
      repeat_start_of_word(folder, locale)
    }

    complete_samples(folder, "C.UTF-8", locales.size)
  })
}
