# The functions below keep Readline from changing what the line means `after` the cursor.

# Bash ends COMP_LINE at one of these after the cursor, even if it's inside the open quote.
TOOL_separators=';|&({'

# The bytes that may change how those after them are read.
TOOL_modifiers=$'\\\\$\'"\x80-\xff'

# With skip-completed-text on, Readline writes over as many bytes after the cursor as it finds in
# the same place in `start`. Empty quotes can stop it, so that it only takes whole characters and
# escapes. This moves `after` on by the number `skipped`, and sets `must_close` if the open quote
# ends among them.
TOOL_allow_for_skipping() {
  builtin local common chars at quote="$open"
  TOOL_begins_with "$start" "$replaced" || builtin return 0
  TOOL_find_common "$start" "$replaced$after"
  TOOL_list_chars "${common:${#replaced}}"

  for ((at = 0; at < ${#chars[@]}; at++)); do
    case $quote${chars[at]} in
      "''" | '""' | "\$'") quote=- ;;
      -[\'\"]) quote=${chars[at]} ;;
      -\$) quote=\$ at=$((at + 1)) ;;
      [-\"]\\) ((++at)) ;;
    esac
    if [[ $quote != \$ ]] && ((at < ${#chars[@]})); then
      skipped=$((at + 1)) must_close=${quote#"$open"}
    fi
  done

  after=${after:skipped} at=$((${#replaced} + skipped))
  if TOOL_could_skip_more "${start:at}"; then
    if [[ $open == \" ]]; then quote='""'; else quote="''"; fi
    start=${start:0:at}$quote${start:at}
  fi
}

# Whether the text begins with a part of the next character or escape, or might skip a modifier
# that's hidden from the script.
TOOL_could_skip_more() {
  builtin local LC_ALL=C
  if [[ $after ]]; then
    [[ ${1:0:1} == "${after:0:1}" ]]
  else
    [[ $open != - && $1 == ["$TOOL_separators"]* && $1${tails[*]} == *[$TOOL_modifiers]* ]]
  fi
}

# If what Readline inserts ends in a quote, it writes that over a closing one after the cursor. In a
# menu it may skip one too, for any quote that a tail has or is about to get.
TOOL_would_lose_closing_quote() {
  builtin local text
  [[ $open != - && $after == "$open"* ]] || builtin return 1
  for text in "$start" "${tails[@]}"; do
    [[ $text != *"$open" ]] || builtin return 0
  done
  [[ $is_menu && $skips ]] && { [[ ${tails[*]} == *"$open"* ]] || TOOL_tails_begin_alike; }
}

# If the closing quote may be hidden behind a separator, this keeps the tails from skipping one.
TOOL_stop_at_separators() {
  [[ $open != - && ! $must_close && $after != *"$open"* ]] || builtin return 0
  TOOL_quote "$open" "$TOOL_separators" "${ends[@]}"
  tails=("${quoted[@]}")
}

# A menu writes each reply over the one before, and each may take more of what follows. That's
# harmless as long as none can take the word's next modifier.
TOOL_menu_could_harm() {
  builtin local LC_ALL=C plain
  if [[ $must_close && $after == "$open"* ]]; then builtin return 0; fi
  [[ $skips ]] || builtin return 1

  plain=${after/[$TOOL_modifiers]*}
  [[ $plain != "$after" ]] || builtin return 1
  if [[ $plain == *' '* && ($open == - || $must_close) ]]; then builtin return 1; fi
  [[ ${start: -1}${tails[*]} == *"${after:${#plain}:1}"* ]]
}
