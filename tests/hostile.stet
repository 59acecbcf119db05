// Text that looks like shell code, and tries to create a file named `ran`.
import random

pub const attacks: List<Text> = [
  "$(>ran)",
  "`>ran`",
  ";>ran",
  "';>ran;'",
  "\";>ran;\"",
  "\\';>ran #",
  "\\\";>ran #",
  "a[$(>ran)]",
  "!!",
  "*",
  "~",
  "#",
  "&",
  "'",
  "\"",
  "\\",
  "!",
  "$HOME",
  "\{a,b}",
  "%s%n",
  "é'",
  "l'été!",
  "日本\\",
  "TOOL_x",
  "a=~",
]

// The attacks, and random runs of the characters that mean something to bash or Readline.
pub fn hostile_words() -> List<Text> {
  var rng = random.new(1), words = Set.of(attacks)
  marks = "'\"\\$`!&;|<>()[]\{}*?~#=:@^, a".char_list()
  while words.size < 200 {
    words.add(List.filled_by(rng.between(1, 5), _ => "{marks[rng.below(marks.size)]}").join(""))
  }

  words.keys()
}
