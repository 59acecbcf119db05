# Whether a character's later bytes may look like ASCII, or be taken from it. That's so in locales
# such as GBK and Big5, but neither in UTF-8 nor where every character is one byte.
TOOL_has_byte_pairs() {
  local pair=$'\xe0\xa1'
  ((${#pair} == 1))
}

# The tables are in UTF-8. In GB18030, bash can take a cell's closing quote for part of a character.
TOOL_begin_tables() {
  TOOL_has_byte_pairs || return 0
  TOOL_locale=${LC_ALL+=$LC_ALL} LC_ALL=C
}

TOOL_end_tables() {
  case ${TOOL_locale-unchanged} in
    '') unset -v LC_ALL ;;
    =*) LC_ALL=${TOOL_locale#=} ;;
  esac
  unset -v TOOL_locale
  complete -F TOOL_complete -- "${TOOL_names[@]}"
}
