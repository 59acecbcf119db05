# Sets `quoted` to some texts as they have to be typed. The arguments are the quote that's open, or
# - for none, the characters that should get empty quotes before them, and then the texts.
TOOL_quote() {
  builtin local open="$1" stops="$2" text char at has_pairs=
  builtin shift 2
  quoted=()

  # Going by bytes is much faster, but %q has to know what's printable.
  if TOOL_has_byte_pairs; then has_pairs=1; elif [[ $open != - ]]; then builtin local LC_ALL=C; fi

  for text; do
    if [[ ${text:TOOL_longest_piece:1} ]]; then
      TOOL_quote_in_pieces
      quoted+=("$text")
      builtin continue
    elif [[ $has_pairs ]] && TOOL_needs_bytes; then
      TOOL_write_as_bytes
      quoted+=("${open#-}$text${open#-}")
      builtin continue
    fi

    case $open in
      \') text=${text//\'/\'\\\'\'} ;;
      \")
        for char in \\ \$ \` \"; do text=${text//"$char"/"\\$char"}; done
        # Only leaving the quotes hides a ! from history expansion.
        text=${text//\!/\"\\\!\"}
        ;;
      *)
        if [[ $text ]]; then builtin printf -v text %q "$text"; fi
        if [[ $text == \$* ]]; then
          TOOL_use_octal
        else
          # At the next Tab, bash would take a bare @ after \; or \{ for the start of a command.
          text=${text//@/\\@}
        fi
        ;;
    esac

    # The word may be in a comment, which a real line break would end.
    if [[ $open != - ]]; then text=${text//$'\n'/"$open\$'\\n'$open"}; fi
    for ((at = 0; at < ${#stops}; at++)); do
      text=${text//["${stops:at:1}"]/"$open$open${stops:at:1}"}
    done
    quoted+=("$text")
  done
}

# Quotes `text` a piece at a time.
TOOL_quote_in_pieces() {
  builtin local pieces quoted
  pieces=()
  TOOL_cut_up "$text"
  TOOL_quote "$open" "$stops" "${pieces[@]}"
  builtin printf -v text %s "${quoted[@]}"
}

# Half a character would take in the quoting that follows it. %q writes one as $'...', if it can see
# that no more of it is coming.
TOOL_needs_bytes() {
  builtin local escaped
  builtin printf -v escaped %q "$text..."
  [[ ${escaped:0:1} != \$ ]] || builtin return 0

  # Shift JIS has a yen sign for the backslash, so bash's patterns can't find what needs quoting.
  # There, any text that %q changes needs bytes, and only `test` can tell whether it did.
  [[ $text.\\ != *\\ ]] && builtin test "$escaped" != "$text..."
}

# Writes `text` as a $'...' in ASCII.
TOOL_write_as_bytes() {
  builtin local LC_ALL=C
  builtin printf -v text %q "$text"
  TOOL_use_octal
}

# A \' or \\' in $'...' makes Readline lose track of what's quoted, so these use octal.
TOOL_use_octal() {
  text=${text:2:-1}
  text=${text//\\\\/'\134'}
  text="\$'${text//\'/047}'"
}
