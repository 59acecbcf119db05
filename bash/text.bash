# Whether a character's later bytes may look like ASCII, or be taken from it. That's so in locales
# such as GBK and Big5, but neither in UTF-8 nor where every character is one byte.
TOOL_has_byte_pairs() {
  [[ $'\xe0\xa1' == ? ]]
}

# Sets `common` to the whole characters that all the arguments begin with.
TOOL_find_common() {
  builtin local size first="${1-}"
  TOOL_find_common_bytes "$@"
  size=${#common}
  until TOOL_begins_with "$common" "${first:0:size}"; do size=$((size - 1)); done
  common=${first:0:size}
}

# This and the next two go by bytes, since bash's patterns garble some texts that don't suit the
# locale. The search is binary.
TOOL_find_common_bytes() {
  builtin local LC_ALL=C word fits too_long middle
  common=${1-}
  for word; do
    [[ $word != "$common"* ]] || builtin continue
    fits=0 too_long=${#common}
    while (((middle = (fits + too_long) / 2) > fits)); do
      if [[ $word == "${common:0:middle}"* ]]; then fits=$middle; else too_long=$middle; fi
    done
    common=${common:0:fits}
  done
}

TOOL_begins_with() {
  builtin local LC_ALL=C
  [[ $1 == "$2"* ]]
}

# Sets `ends` to what follows the first argument in each of the others.
TOOL_cut_off() {
  builtin local LC_ALL=C
  ends=("${@:2}")

  # A plain # would take minutes over a long word from a source.
  ends=("${ends[@]/#"$1"}")
}

# Bash goes through all the rest of a text for each match that it replaces, and in UTF-8 through all
# of it to fetch one character. So a text that's longer than this is done in pieces.
TOOL_longest_piece=256

# Sets `chars` to the characters of the text.
TOOL_list_chars() {
  builtin local from at piece size
  chars=()
  for ((from = 0; from < ${#1}; from += TOOL_longest_piece)); do
    piece=${1:from:TOOL_longest_piece} size=${#piece}
    for ((at = 0; at < size; at++)); do chars+=("${piece:at:1}"); done
  done
}

# Adds the text to `pieces`, cut between characters if it's in UTF-8.
TOOL_cut_up() {
  builtin local LC_ALL=C half
  if ((${#1} <= TOOL_longest_piece)); then
    pieces+=("$1")
    builtin return
  fi

  half=$((${#1} / 2))
  case ${1:half:3} in
    [$'\x80'-$'\xbf'][$'\x80'-$'\xbf'][$'\x80'-$'\xbf']) half=$((half + 3)) ;;
    [$'\x80'-$'\xbf'][$'\x80'-$'\xbf']?) half=$((half + 2)) ;;
    [$'\x80'-$'\xbf']??) half=$((half + 1)) ;;
  esac
  TOOL_cut_up "${1:0:half}"
  TOOL_cut_up "${1:half}"
}
