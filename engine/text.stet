// Says what text is safe to suggest or show, whether it's from a description or from a source.

// A shell can't hold a NUL, and other control characters could send commands to the terminal.
pub fn is_word(text: Str) -> Bool {
  not text.is_empty() and not text.char_list().any(char => char.is_unsafe_to_print())
}

// Makes one line of the text, with a space for each character that's unsafe to send to a terminal.
pub fn printable(text: Str) -> Text {
  var line = ""
  for char in text.chars {
    line.push_char(if char.is_unsafe_to_print() { ' ' } else { char })
  }

  line
}
