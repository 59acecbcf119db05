# The tables are in UTF-8. In GB18030, bash can take a cell's closing quote for part of a character.
# Aliases can't affect them, so those are back on in case a long load is interrupted.
TOOL_begin_tables() {
  if [[ :$TOOL_shell_options: == *:expand_aliases:* ]]; then
    TOOL_is_builtin_hidden || builtin shopt -s expand_aliases
  fi

  TOOL_locale=unchanged
  if TOOL_has_byte_pairs; then TOOL_locale=${LC_ALL+=$LC_ALL} LC_ALL=C; fi
}

TOOL_end_tables() {
  if [[ $TOOL_locale != unchanged ]]; then LC_ALL=${TOOL_locale#=}; fi
  if ! TOOL_is_builtin_hidden; then
    if [[ ! $TOOL_locale ]]; then builtin unset -v LC_ALL; fi
    builtin complete -F TOOL_complete -- "${TOOL_names[@]}"
  fi
}
