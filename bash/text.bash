# For each match that it replaces, bash goes through all the rest of a text. So a text that's longer
# than this is done in pieces.
TOOL_longest_piece=256

# Adds the text to `pieces`, cut between characters if it's in UTF-8.
TOOL_cut_up() {
  builtin local LC_ALL=C half
  if ((${#1} <= TOOL_longest_piece)); then
    pieces+=("$1")
    builtin return
  fi

  half=$((${#1} / 2))
  case ${1:half:3} in
    [$'\x80'-$'\xbf'][$'\x80'-$'\xbf'][$'\x80'-$'\xbf']) half=$((half + 3)) ;;
    [$'\x80'-$'\xbf'][$'\x80'-$'\xbf']?) half=$((half + 2)) ;;
    [$'\x80'-$'\xbf']??) half=$((half + 1)) ;;
  esac
  TOOL_cut_up "${1:0:half}"
  TOOL_cut_up "${1:half}"
}
