# Splits `line` into words. COMP_WORDS won't do, since it keeps quotes and breaks words at = and :.
# This leaves what TOOL_read_word set for the last word, and sets:
#   chars      each character of the line
#   words      the finished words, without quotes or redirections
#   partial    the word at the end of the line, as the command would get it
#   inexact    a 1 at the position of each word, `partial` included, that the shell may expand
#   is_target  if `partial` is the target of a redirection
TOOL_split_line() {
  # With IFS empty, [*] joins the parts of a word with nothing between them.
  builtin local IFS= at may_expand
  words=() inexact=() is_target=
  TOOL_list_chars "$line"

  for ((at = 0; ; at++)); do
    [[ ${chars[at]-} != ' ' ]] || builtin continue
    TOOL_read_word
    ((at < ${#chars[@]})) || builtin break
    if [[ ${chars[at]} == [\<\>] ]]; then
      TOOL_begin_redirection
    elif ((${#parts[@]})); then
      if [[ $is_target ]]; then is_target=; else TOOL_add_word; fi
    fi
  done

  TOOL_is_exact || inexact[${#words[@]}]=1
  partial="${parts[*]}"
}

TOOL_begin_redirection() {
  if [[ ! $is_target && ${#parts[@]} != 0 ]] && ! TOOL_is_descriptor; then TOOL_add_word; fi
  if [[ ${chars[at + 1]-} == [\&\|] ]]; then at=$((at + 1)); fi
  is_target=1
}

# Whether the word is the 2 of 2> or the {name} of {name}>, neither of which has any quotes.
TOOL_is_descriptor() {
  builtin local typed="${line:word_start:at-word_start}"
  typed=${typed//\\$'\n'/}
  [[ $typed != *[^0-9]* || ($typed == \{[a-zA-Z_]*\} && $typed != \{*[^a-zA-Z0-9_]*\}) ]]
}

TOOL_add_word() {
  TOOL_is_exact || inexact[${#words[@]}]=1
  words+=("${parts[*]}")
}

# Whether the command would get the word just as it was read. Few words need the last, slower check.
TOOL_is_exact() {
  [[ ! $is_unknown$may_expand ]] || builtin return 1
  [[ ${bare[*]} != *[*?\[\{\~]* ]] || ! TOOL_expands "${bare[*]}"
}

# Whether a word's unquoted characters are a pattern, have braces, or look like an assignment that
# has a ~.
TOOL_expands() {
  [[ $1 == *[*?]* || $1 == *\[*\]* || $1 == *\{*,*\}* || $1 == *\{*..*\}* ||
    ($1 == [a-zA-Z_]*=* && $1 == *[=:]\~*) ]]
}
