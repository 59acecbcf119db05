// What the scripts in test/ type at a prompt. Tab and Enter are just \t and \n.

// How a word may begin: with no quote, or with either kind.
pub const quotes: List<Text> = ["", "'", "\""]
pub const quote_marks: List<Text> = ["'", "\""]

pub const to_line_start = "\u{1}"  // Ctrl-A
pub const delete_char = "\u{4}"    // Ctrl-D
pub const backspace = "\u{8}"
pub const discard_line = "\u{15}"  // Ctrl-U
pub const delete_word = "\u{1b}d"  // Alt-D
pub const insert_all = "\u{1b}*"   // Alt-*
pub const list_all = "\u{1b}?"     // Alt-?

// Ctrl-N, which inserts each candidate in turn after `bind_menu`.
pub const menu_next = "\u{e}"

const left = "\u{2}"  // Ctrl-B

// Returns a command that binds `menu_next`, and turns these settings of Readline on.
pub fn bind_menu(settings: [Str] = []) -> Text {
  `bind '"\C-n": menu-complete'` + settings.map(name => " 'set {name} on'").join("")
}

// Types the line, goes back to its |, and presses the keys there.
pub fn at_cursor(line: Str, keys: Str) -> Text {
  (before, rest) = line.cut('|')
  after = rest else panic("the line has a cursor")
  "{before}{after}{left.repeat(after.char_count())}{keys}"
}

// What a person would type for the character, after this opening quote.
pub fn typed(char: Char, quote: Str) -> Text {
  match (quote, char) {
    ("", 'a'..='z' | 'è' | 'é') => "{char}"
    ("", _) | ("\"", '"' | '\\' | '$' | '`') => "\\{char}"
    ("\"", '!') => `"\!"`
    ("'", '\'') => `'\''`
    else => "{char}"
  }
}
