// Turns the author's text into words of a script.

// Returns one shell word that stands for exactly this text, with nothing expanded or run.
pub fn quote(text: Str) -> Text { "'" + text.replace("'", `'\''`) + "'" }

// Returns letters, digits and single underscores, which differ for different texts.
pub fn identifier(text: Str) -> Text {
  var name = ""
  for byte in text.bytes {
    name.add(if byte.is_letter() or byte.is_digit() { "{Char(byte)}" } else { "_{byte.hex(2)}" })
  }

  name
}

expect quote("it's $(a)") == `'it'\''s $(a)'` and quote("") == "''"
expect identifier("my-tool_2;é") == "my_2dtool_5f2_3b_c3_a9"
