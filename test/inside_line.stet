// Presses Tab with the cursor inside the line. Readline may write over some of what follows, which
// has to keep its meaning.
import io
import random { Rng }
import tabwright { Command, compile, file, one_of }
import ../tests/keys { at_cursor, bind_menu, menu_next, quotes, typed }
import ../tests/shell { Typing, run_bash, type_lines }

const make_files = """
  mkdir -p work; cd work
  touch "it's.txt" 'x$(>ran) #' 'Hi!.txt' Makefile 'my file' 'Report (1)' "q(')" "r'" $'new\\nline'
  """

const skipping_lines: List<(Text, Text)> = [
  ("tool 'it|' 'x$(>ran) #'", "[it's.txt][x$(>ran) #]"),
  (`tool "Hi|" b`, "[Hi!.txt][b]"),
  ("tool Make|file", "[Makefile]"),
  ("tool 'i|t' b", "[it's.txt][b]"),
  (`tool my|\ file b`, "[my file][b]"),
  (`tool my|\;x b`, "[my file;x][b]"),
  ("tool 'Report |(1)' b", "[Report (1)][b]"),
  ("tool 'q|(' b", "[q(')(][b]"),
  ("tool 'r|s' b", "[r's][b]"),
  (`tool "x|\$(>ran) #" b`, "[x$(>ran) #][b]"),
  (`tool "x\|$(>ran) #" b`, "[x$(>ran) #][b]"),
  (`tool my\|`, "[my file]"),
  // A line break is written as $'\n'.
  (`tool 'new|'$'\n'l b`, `[new\nlinel][b]`),
  (`tool 'new|'$'\t' b`, "[new\\nline\t][b]"),
]

fn complete_files(folder: Path) {
  _ = run_bash(folder, make_files)
  script = compile(Command { name: "tool", rest: file() }).bash_script()
  lines = skipping_lines.map(((line, expected)) => Typing { keys: at_cursor(line, "\t"), expected })
  _ = type_lines(folder, script, "bind 'set skip-completed-text on'", lines)
}

// The two accents begin with the same byte.
const marks = "ab'\"\\$! ;éè"

// These run if the quotes before them don't pair up.
const later_words = `'x$(>ran) #' "y' \$(>ran) #"`
const later_values = "[x$(>ran) #][y' $(>ran) #]"

// A word on the line, which is `start` and then `rest`, and the choices that begin with `start`.
data Sample { start: Text, rest: Text, choices: List<Text> }

fn sample_text(edit rng: Rng, least: Int) -> Text {
  chars = marks.char_list()
  List.filled_by(rng.between(least, 2), _ => "{chars[rng.below(chars.size)]}").join("")
}

// The rest of the word often begins as a choice goes on, since that's what Readline skips.
fn sample_word(edit rng: Rng) -> Sample {
  start = sample_text(edit rng, 0)
  shared = sample_text(edit rng, 0)
  endings = Set.of(List.filled_by(rng.between(1, 3), _ => shared + sample_text(edit rng, 1))).keys()
  rest = "{endings[0].first_chars(rng.below(4))}{sample_text(edit rng, 0)}"

  // To the script, a cursor right before a ; is at the end of the line. That's a limit in
  // README.md, for a word that ends in a quote and for the middle of an escape, so neither is tried
  // there.
  last = if rest.starts_with(";") { "z" } else { "" }
  Sample { start, rest, choices: endings.map(ending => start + ending + last) }
}

fn common_prefix(words: [Text]) -> Text {
  var prefix = ""
  for char in words[0].chars {
    if not words.all(word => word.starts_with("{prefix}{char}")) { break }
    prefix.push_char(char)
  }

  prefix
}

fn typed_text(text: Str, quote: Str) -> Text {
  text.char_list().map(char => typed(char, quote)).join("")
}

// What the word may become. It gets the choices' common prefix, or from a menu any one of them.
// The rest of the word follows, apart from any whole characters that were skipped as repeats.
fn right_words(sample: Sample, is_menu: Bool, skips: Bool) -> List<Text> {
  prefix = common_prefix(sample.choices)
  inserted = if is_menu { sample.choices + [copy prefix] } else { [copy prefix] }
  repeats = common_prefix([prefix, sample.start + sample.rest]).size - sample.start.size
  most_skipped = if not skips { 0 } else if is_menu { sample.rest.size } else { repeats }

  var words = List<Text>()
  for count in 0..=sample.rest.char_count() {
    size = sample.rest.first_chars(count).size
    if size <= most_skipped {
      words.append(inserted.map(word => word + sample.rest[size..]))
    }
  }

  words
}

// Types the word in random quotes, and presses Tab in it, or goes through a menu.
fn sample_typing(edit rng: Rng, name: Str, sample: Sample, skips: Bool) -> Typing {
  quote = quotes[rng.between(if sample.start.is_empty() { 1 } else { 0 }, 2)]
  next_quote = quotes[rng.below(3)]
  before = quote + typed_text(sample.start, quote)
  after = if rng.chance(0.7) {
    typed_text(sample.rest, quote) + quote
  } else {
    "{quote}{next_quote}{typed_text(sample.rest, next_quote)}{next_quote}"
  }

  is_menu = rng.chance(0.4)
  is_in_escape = quote != "'" and after.starts_with("\\") and after[1] != ';' and rng.chance(0.2)
  word = if is_in_escape { "{before}\\|{after[1..]}" } else { "{before}|{after}" }
  most_presses = if sample.choices.size > 1 { 5 } else { 1 }
  keys = if is_menu { menu_next.repeat(rng.between(1, most_presses)) } else { "\t" }

  var words = if is_in_escape { List<Text>() } else { right_words(sample, is_menu, skips) }

  // Nothing can go inside an escape, and a menu can't always be made safe.
  if is_in_escape or (is_menu and sample.choices.size > 1 and after != quote) {
    words.push(sample.start + sample.rest)
  }

  answers = words.map(each => "[{name}][{each}]{later_values}")
  Typing {
    keys: at_cursor("tool {name} {word} {later_words}", keys),
    expected: answers[0],
    alternatives: answers,
  }
}

fn complete_samples(folder: Path, seed: u64, settings: [Str]) {
  var rng = random.new(seed), program = Command { name: "tool" }, lines = List<Typing>()
  for at in 0..600 {
    sample = sample_word(edit rng)
    choices = sample.choices.map(word => word[..])
    program.subcommands.push(Command { name: "{at}", rest: one_of(choices) })
    lines.push(sample_typing(edit rng, "{at}", sample, settings.has("skip-completed-text")))
  }

  _ = type_lines(folder, compile(program).bash_script(), bind_menu(settings), lines)
}

fn main() {
  io.with_temp_folder(folder => {
    complete_samples(folder, 1, [])
    complete_samples(folder, 2, ["skip-completed-text"])
    complete_samples(folder, 3, ["skip-completed-text", "menu-complete-display-prefix"])
    complete_samples(folder, 4, ["skip-completed-text", "completion-ignore-case"])
    complete_files(folder)
  })
}
