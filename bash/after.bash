# Says what Readline could do to the line `after` the cursor, so that insert.bash can prevent it.
# These functions read the variables that are listed there, and change none. Where one takes "the
# rest", that's `after` without the characters that are `covered`.

# Bash ends COMP_LINE at one of these after the cursor, even if it's inside the open quote.
TOOL_separators=';|&({'

# The bytes that may change how those after them are read.
TOOL_modifiers=$'\\\\$\'"\x80-\xff'

# Whether Readline is set to skip what it would repeat, and anything may follow the cursor.
TOOL_may_skip() {
  [[ $after${open#-} && $(\builtin bind -v 2> /dev/null) == *'skip-completed-text on'* ]]
}

# Takes the rest, and the part of `start` that lines up with it. Says whether that begins with a
# part of the next character or escape, or might skip a modifier that's hidden from the script.
TOOL_could_skip_more() {
  builtin local LC_ALL=C
  if [[ $1 ]]; then
    [[ ${2:0:1} == "${1:0:1}" ]]
  else
    [[ $open != - && $2 == ["$TOOL_separators"]* && $2${tails[*]} == *[$TOOL_modifiers]* ]]
  fi
}

# If what Readline inserts ends in a quote, it writes that over a closing one after the cursor. The
# argument isn't empty for a menu that skips, which may do so for any quote that a tail has or is
# about to get.
TOOL_would_lose_closing_quote() {
  builtin local text menu_skips="$1"
  [[ $open != - && $after == "$open"* ]] || builtin return 1
  for text in "$start" "${tails[@]}"; do
    [[ $text != *"$open" ]] || builtin return 0
  done
  [[ $menu_skips ]] && { [[ ${tails[*]} == *"$open"* ]] || TOOL_tails_begin_alike; }
}

# Takes the rest, and says whether the closing quote may be hidden behind a separator.
TOOL_may_hide_closing_quote() {
  [[ $open != - && ! $must_close && $1 != *"$open"* ]]
}

# A menu writes each reply over the one before, and each may take more of the rest. That's harmless
# as long as none can take the word's next modifier.
TOOL_menu_could_harm() {
  builtin local LC_ALL=C rest menu_skips plain
  rest=$1 menu_skips=$2
  if [[ $must_close && $rest == "$open"* ]]; then builtin return 0; fi
  [[ $menu_skips ]] || builtin return 1

  plain=${rest/[$TOOL_modifiers]*}
  [[ $plain != "$rest" ]] || builtin return 1
  if [[ $plain == *' '* && ($open == - || $must_close) ]]; then builtin return 1; fi
  [[ ${start: -1}${tails[*]} == *"${rest:${#plain}:1}"* ]]
}
