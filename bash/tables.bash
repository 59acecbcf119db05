# The tables are in UTF-8. In GB18030, bash can take a cell's closing quote for part of a character.
# Aliases can't affect them, so those are back on in case a long load is interrupted.
TOOL_begin_tables() {
  if [[ :$TOOL_shell_options: == *:expand_aliases:* ]]; then
    TOOL_is_builtin_hidden || builtin shopt -s expand_aliases
  fi

  TOOL_is_locale_changed= TOOL_had_lc_all=${LC_ALL+1} TOOL_old_lc_all=${LC_ALL-}
  if TOOL_has_byte_pairs; then TOOL_is_locale_changed=1 LC_ALL=C; fi
}

# Puts LC_ALL back, and tells bash about the script. Unsetting takes a builtin, so without those an
# LC_ALL that wasn't set is left empty, which means the same.
TOOL_end_tables() {
  if [[ $TOOL_is_locale_changed ]]; then LC_ALL=$TOOL_old_lc_all; fi
  if ! TOOL_is_builtin_hidden; then
    if [[ $TOOL_is_locale_changed && ! $TOOL_had_lc_all ]]; then builtin unset -v LC_ALL; fi
    builtin complete -F TOOL_complete -- "${TOOL_names[@]}"
  fi
}
