// Completes in locales where a character's later bytes may look like ASCII, such as a backslash.
// There, the end of a word that was written for another locale can join up with its quoting.
import codec
import io
import tabwright { Command, compile, file, fixed, listed_by, one_of }
import ../tests/shell { Mismatch, Typing, run_bash, type_lines }

const locales: List<Text> = ["zh_CN.GBK", "zh_CN.GB18030", "zh_TW.BIG5"]
const cannot_run = "there are no sources to build the locales from"
const quotes: List<Text> = ["", "'", "\""]

// The words aren't all UTF-8, so `tool` prints them in hex.
const print_hex =
  `tool() { printf '[%s]' "$@" | od -An -v -tx1 | tr -d ' \n' >> "$GOT"; echo >> "$GOT"; }`

fn typing(keys: Str, words: [List<u8>]) -> Typing {
  Typing { keys, expected: codec.hex(words.flat_map(word => concat(["[", word, "]"]))) }
}

fn make_files(folder: Path, paths: [List<u8>]) {
  names = paths.map(path => "$'{path.map(byte => "\\x{byte.hex(2)}").join("")}'")
  _ = run_bash(folder, """
    export LC_ALL=C; rm -rf work; mkdir work; cd work
    for path in {names.join(" ")}; do
      if [[ $path == */* && ! -d $\{path%/*} ]]; then mkdir "$\{path%/*}"; fi
      : > "$path"
    done
    """)
}

fn complete(folder: Path, locale: Str, program: Command, lines: [Typing]) {
  locale_variables = "LOCPATH=\"$PWD/..\" LANG={locale} LC_MESSAGES=C"
  _ = type_lines(
    folder,
    compile(program).bash_script(),
    print_hex,
    lines,
    locale_variables: locale_variables,
  )
}

fn complete_one_word(folder: Path, locale: Str) {
  word = "z中$(>ran)"
  make_files(folder, [copy word.bytes])
  lines = quotes.map(quote => typing("tool {quote}z\t", [copy word.bytes]))
  for rest in [file(), one_of([word]), listed_by("echo", [fixed(word)])] {
    complete(folder, locale, Command { name: "tool", rest }, lines)
  }

  // This is z中 a.txt in GBK.
  name = concat(["z", [0xd6, 0xd0], " a.txt"])
  make_files(folder, [copy name])
  complete(folder, locale, Command { name: "tool", rest: file() }, [typing("tool \"z\t", [name])])
}

fn main() {
  io.with_temp_folder(folder => {
    if run_bash(folder, "ls /usr/share/i18n/locales/zh_CN 2> /dev/null || true").is_empty() {
      skip_file = Env.get("SKIP_FILE") else fail Mismatch { report: cannot_run }
      io.save("{skip_file}", cannot_run)
      return
    }

    for locale in locales {
      _ = run_bash(folder, "name={locale}; localedef -i $\{name%.*} -f $\{name#*.} ./$name")
      complete_one_word(folder, locale)
    }
  })
}
