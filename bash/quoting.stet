// Turns the author's text into words of a script.

// Returns one shell word that stands for exactly this text, with nothing expanded or run.
pub fn quote(text: Str) -> Text {
  // Even an empty text needs a word, or the cells after it would each move up a row.
  claim not result.is_empty() and spells(result.bytes, text.bytes, false)

  proof escaped_text_is_spelled(text.bytes)
  "'" + text.replace("'", `'\''`) + "'"
}

// Returns a part of a function's name, which differs for different texts.
pub fn identifier(text: Str) -> Text {
  claim every byte in result.bytes { byte.is_letter() or byte.is_digit() or byte == '_' }

  var name = ""
  for byte in text.bytes {
    name.add(if byte.is_letter() or byte.is_digit() { "{Char(byte)}" } else { "_{byte.hex(2)}" })
  }

  name
}

// Whether a shell reads all of `code` as the literal `text`. Between single quotes, every byte but
// the quote stands for itself. Outside them, this allows nothing but \' for a quote.
pub spec fn spells(code: [u8], text: [u8], is_quoted: Bool) -> Bool {
  if code.size == 0 { return text.size == 0 and not is_quoted }
  if code[0] == '\'' { return spells(code[1..], text, not is_quoted) }
  if text.size == 0 { return false }
  if is_quoted {
    return code[0] == text[0] and spells(code[1..], text[1..], true)
  }

  code.size >= 2
    and code[0] == '\\'
    and code[1] == '\''
    and text[0] == '\''
    and spells(code[2..], text[1..], false)
}

proof fn escaped_text_is_spelled(text: [u8]) {
  claim spells(text.replace("'", `'\''`) + ['\''], text, true)
  decreases text.size

  if text.find_bytes("'") is some(at) {
    spec rest = text[at + 1..]
    escaped_text_is_spelled(rest)
  }
}

expect quote("it's $(a)") == `'it'\''s $(a)'` and quote("") == "''"
expect identifier("my-tool_2;é") == "my_2dtool_5f2_3b_c3_a9"
