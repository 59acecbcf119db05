# Bash ends COMP_LINE at one of these after the cursor, even if it's inside the open quote.
TOOL_separators=';|&({'

# The bytes that may change how those after them are read.
TOOL_modifiers=$'\\\\$\'"\x80-\xff'

# Bash calls this on Tab. The first call's argument only keeps $_ as it was.
TOOL_complete() {
  if ! TOOL_is_builtin_hidden "$_"; then
    builtin local TOOL_last_argument="$_" TOOL_call TOOL_seconds TOOL_output= TOOL_has_run=
    builtin local -A TOOL_variables
    TOOL_call=() TOOL_variables=()
    TOOL_copy_variables "$COMP_LINE"
    TOOL_variables[_]=$TOOL_last_argument

    # A source is run from here, where no local hides the user's environment, and then the line is
    # answered again.
    TOOL_reply_matching_case "$@"
    if ((${#TOOL_call[@]})); then
      TOOL_output=$(\TOOL_run_source) || TOOL_output=
      TOOL_has_run=1
      TOOL_reply_matching_case "$@"
    fi

    # This puts $_ back.
    builtin : "$TOOL_last_argument"
  fi
}

TOOL_reply_matching_case() {
  if builtin shopt -q nocasematch; then
    builtin shopt -u nocasematch
    TOOL_reply "$@"
    builtin shopt -s nocasematch
  else
    TOOL_reply "$@"
  fi
}

TOOL_reply() {
  builtin local line="${COMP_LINE:0:COMP_POINT}" after="${COMP_LINE:COMP_POINT}"
  builtin local chars words partial kept replaced echoed untouched inexact as_path open
  builtin local is_unknown is_target suggestions descriptions required labels stops=
  builtin local path_kind path_endings= path_lead= path_prefix
  COMPREPLY=() suggestions=() descriptions=() required=()

  TOOL_split_line
  if [[ $is_unknown ]] || ! TOOL_readline_agrees "$@"; then builtin return 0; fi
  if [[ $is_target ]]; then
    path_kind=files path_prefix=$partial
  else
    TOOL_answer "$partial" "${words[@]:1}"
    if [[ ${#TOOL_call[@]} != 0 && ! $TOOL_has_run ]]; then builtin return 0; fi
  fi

  labels=("${suggestions[@]}")
  if [[ $path_kind ]]; then TOOL_suggest_paths; fi

  # Type 42 inserts every reply, and type 63 asks for a list to show.
  case ${COMP_TYPE-} in
    42) TOOL_reply_with_whole_words ;;
    63) TOOL_reply_with_listing || TOOL_reply_with_insertions ;;
    *) TOOL_reply_with_insertions ;;
  esac
}

# A reply only fits the line if Readline agrees on which quote is open, and on what it replaces.
TOOL_readline_agrees() {
  builtin local at quote=-

  # It knows neither $'...' nor that quotes can nest, as in "$(echo "it's")".
  for ((at = 0; at < ${#chars[@]}; at++)); do
    case $quote${chars[at]} in
      "''" | '""') quote=- ;;
      -[\'\"]) quote=${chars[at]} ;;
      [^\']\\) ((++at)) ;;
    esac
  done
  [[ $quote == "$open" ]] || builtin return 1

  # Bash passes what's replaced as $2. A wrapper, such as sudo's completion, passes something else,
  # so then this can only look for the $'...\\' that's known to put it off.
  if [[ ${FUNCNAME[4]-} ]]; then
    [[ $line != *\$\'*\\\\\'* ]]
  else
    builtin test "$2" = "$replaced"
  fi
}

# Readline removes the open quote before it inserts every reply, so each needs quotes of its own.
TOOL_reply_with_whole_words() {
  builtin local text ends quoted quote="${open#-}"

  # A closing quote after the cursor would be left over.
  if [[ $quote && $after ]]; then builtin return 0; fi

  TOOL_cut_off "$kept" "${suggestions[@]}"
  TOOL_quote "${ends[@]}"
  for text in "${quoted[@]}"; do COMPREPLY+=("$untouched$quote$echoed$text$quote"); done

  # The first word's start, such as --to=, is on the line already. Readline would sort that word
  # among the others, so they go as one reply.
  if [[ $untouched && ${#quoted[@]} != 0 ]]; then
    builtin printf -v text '%s ' "${COMPREPLY[@]}"
    COMPREPLY=("${text:${#untouched}:-1}")
  fi
}

# Replies with lines for a person to read. They aren't quoted, and Readline may insert a reply if
# it's the only one, so this fails unless two of them differ.
TOOL_reply_with_listing() {
  builtin local at width=0 entry has_two=

  # Lining up every description behind one huge word could take gigabytes.
  for entry in "${labels[@]}"; do
    if ((${#entry} > width && ${#entry} < 1000)); then width=${#entry}; fi
  done

  for at in "${!labels[@]}"; do
    entry=${labels[at]}
    if [[ ${descriptions[at]} ]]; then
      builtin printf -v entry '%s%*s  (%s)' "$entry" \
        "$((width > ${#entry} ? width - ${#entry} : 0))" '' "${descriptions[at]}"
    fi
    COMPREPLY+=("$entry")
    if [[ ! $has_two ]] && builtin test "$entry" != "${COMPREPLY[0]}"; then has_two=1; fi
  done
  [[ $has_two ]]
}

# Replies with text that Readline puts in the line as it is, so it's quoted to suit the place.
#
# Given several replies, Readline inserts what they have in common. So the suggestions' common
# prefix is quoted apart from their tails, and the replies are made to differ right after it.
TOOL_reply_with_insertions() {
  builtin local text start common ends quoted tails must_close=
  builtin local is_menu= skips= skipped=0
  COMPREPLY=()

  # Type 37 inserts each reply in turn.
  if [[ ${COMP_TYPE-} == 37 ]]; then is_menu=1; fi

  TOOL_find_common "${suggestions[@]}"
  TOOL_begins_with "$common" "$partial" || common=$partial
  TOOL_cut_off "$kept" "$common"
  start=${ends[0]}
  TOOL_cut_off "$common" "${suggestions[@]}"
  TOOL_quote "$start" "${ends[@]}"
  start=$echoed${quoted[0]} tails=("${quoted[@]:1}")

  if [[ $after${open#-} && $(\builtin bind -v 2> /dev/null) == *'skip-completed-text on'* ]]; then
    skips=1
    TOOL_allow_for_skipping
  fi
  if ((!skipped)) && TOOL_would_lose_closing_quote; then must_close=1 after=${after:1}; fi

  if ((${#tails[@]} > 1)); then
    if [[ $is_menu && $skips ]]; then TOOL_stop_at_separators; fi
    TOOL_part_tails
    if [[ $is_menu ]] && TOOL_menu_could_harm; then builtin return 0; fi
  fi

  for text in "${tails[@]}"; do
    text=$start$text

    # Readline takes a quote at either end of a reply for the one that opens or closes the word.
    if [[ $open != - && $text == "$open"* ]]; then text=$open$text; fi
    if [[ $must_close || ($open != - && ! $after && $skipped == 0 && $text == *"$open") ]]; then
      text+=$open
    fi
    COMPREPLY+=("$text")
  done
}

# Sets `common` to the whole characters that all the arguments begin with.
TOOL_find_common() {
  builtin local size first="${1-}"
  TOOL_find_common_bytes "$@"
  size=${#common}
  until TOOL_begins_with "$common" "${first:0:size}"; do size=$((size - 1)); done
  common=${first:0:size}
}

# This and the next two go by bytes, since bash's patterns garble some texts that don't suit the
# locale. The search is binary.
TOOL_find_common_bytes() {
  builtin local LC_ALL=C word fits too_long middle
  common=${1-}
  for word; do
    [[ $word != "$common"* ]] || builtin continue
    fits=0 too_long=${#common}
    while (((middle = (fits + too_long) / 2) > fits)); do
      if [[ $word == "${common:0:middle}"* ]]; then fits=$middle; else too_long=$middle; fi
    done
    common=${common:0:fits}
  done
}

TOOL_begins_with() {
  builtin local LC_ALL=C
  [[ $1 == "$2"* ]]
}

# Sets `ends` to what follows the first argument in each of the others.
TOOL_cut_off() {
  builtin local LC_ALL=C
  ends=("${@:2}")

  # A plain # would take minutes over a long word from a source.
  ends=("${ends[@]/#"$1"}")
}

# With skip-completed-text on, Readline writes over as many bytes after the cursor as it finds in
# the same place in `start`. Empty quotes can stop it, so that it only takes whole characters and
# escapes. This moves `after` on by the number `skipped`, and sets `must_close` if the open quote
# ends among them.
TOOL_allow_for_skipping() {
  builtin local common line chars at quote="$open"
  TOOL_begins_with "$start" "$replaced" || builtin return 0
  TOOL_find_common "$start" "$replaced$after"
  line=${common:${#replaced}}
  TOOL_list_chars

  for ((at = 0; at < ${#chars[@]}; at++)); do
    case $quote${chars[at]} in
      "''" | '""' | "\$'") quote=- ;;
      -[\'\"]) quote=${chars[at]} ;;
      -\$) quote=\$ at=$((at + 1)) ;;
      [-\"]\\) ((++at)) ;;
    esac
    if [[ $quote != \$ ]] && ((at < ${#chars[@]})); then
      skipped=$((at + 1)) must_close=${quote#"$open"}
    fi
  done

  after=${after:skipped} at=$((${#replaced} + skipped))
  if TOOL_could_skip_more "${start:at}"; then
    if [[ $open == \" ]]; then quote='""'; else quote="''"; fi
    start=${start:0:at}$quote${start:at}
  fi
}

# Whether the text begins with a part of the next character or escape, or might skip a modifier
# that's hidden from the script.
TOOL_could_skip_more() {
  builtin local LC_ALL=C
  if [[ $after ]]; then
    [[ ${1:0:1} == "${after:0:1}" ]]
  else
    [[ $open != - && $1 == ["$TOOL_separators"]* && $1${tails[*]} == *[$TOOL_modifiers]* ]]
  fi
}

# If what Readline inserts ends in a quote, it writes that over a closing one after the cursor. In a
# menu it may skip one too, for any quote that a tail has or is about to get.
TOOL_would_lose_closing_quote() {
  builtin local text
  [[ $open != - && $after == "$open"* ]] || builtin return 1
  for text in "$start" "${tails[@]}"; do
    [[ $text != *"$open" ]] || builtin return 0
  done
  [[ $is_menu && $skips ]] && { [[ ${tails[*]} == *"$open"* ]] || TOOL_tails_begin_alike; }
}

# Makes the replies differ right after `start`, which is then all that they have in common.
TOOL_part_tails() {
  if [[ $must_close ]]; then
    # The prefix and every reply close the quote themselves, so that it's there whichever is left.
    start+=$open tails=("${tails[@]/#/$open}")
    tails[0]="\$''${tails[0]}"
  elif TOOL_tails_begin_alike; then
    # The backslash of \( and \[ would be inserted alone, unless empty quotes come before one. Where
    # they all begin by leaving the quotes, only the prefix itself can differ from them.
    case $open${tails[0]} in
      -*) tails[0]="''${tails[0]}" ;;
      "$open$open"*) tails+=('') ;;
      *) tails[0]=$open$open${tails[0]} ;;
    esac
  fi
}

# If the closing quote may be hidden behind a separator, this keeps the tails from skipping one.
TOOL_stop_at_separators() {
  [[ $open != - && ! $must_close && $after != *"$open"* ]] || builtin return 0
  builtin local stops="$TOOL_separators"
  TOOL_quote "${ends[@]}"
  tails=("${quoted[@]}")
}

# A menu writes each reply over the one before, and each may take more of what follows. That's
# harmless as long as none can take the word's next modifier.
TOOL_menu_could_harm() {
  builtin local LC_ALL=C plain
  if [[ $must_close && $after == "$open"* ]]; then builtin return 0; fi
  [[ $skips ]] || builtin return 1

  plain=${after/[$TOOL_modifiers]*}
  [[ $plain != "$after" ]] || builtin return 1
  if [[ $plain == *' '* && ($open == - || $must_close) ]]; then builtin return 1; fi
  [[ ${start: -1}${tails[*]} == *"${after:${#plain}:1}"* ]]
}

# Readline can be set to take A for a, and - for _, so those count as alike too.
TOOL_tails_begin_alike() {
  builtin local tail first="${tails[0]-}"
  first=${first:0:1}
  [[ $first ]] || builtin return 1
  for tail in "${tails[@]}"; do
    tail=${tail:0:1}
    [[ ${tail,} == "${first,}" || $tail$first == [-_][-_] ]] || builtin return 1
  done
}

# Sets `quoted` to the arguments, as they have to be typed inside what's `open`. Each character in
# `stops` gets empty quotes before it.
TOOL_quote() {
  builtin local text char at has_pairs=
  quoted=()

  # Going by bytes is much faster, but %q has to know what's printable.
  if TOOL_has_byte_pairs; then has_pairs=1; elif [[ $open != - ]]; then builtin local LC_ALL=C; fi

  for text; do
    if [[ ${text:TOOL_longest_piece:1} ]]; then
      TOOL_quote_in_pieces
      quoted+=("$text")
      builtin continue
    elif [[ $has_pairs ]] && TOOL_needs_bytes; then
      TOOL_write_as_bytes
      quoted+=("${open#-}$text${open#-}")
      builtin continue
    fi

    case $open in
      \') text=${text//\'/\'\\\'\'} ;;
      \")
        for char in \\ \$ \` \"; do text=${text//"$char"/"\\$char"}; done
        # Only leaving the quotes hides a ! from history expansion.
        text=${text//\!/\"\\\!\"}
        ;;
      *)
        if [[ $text ]]; then builtin printf -v text %q "$text"; fi
        if [[ $text == \$* ]]; then
          TOOL_use_octal
        else
          # At the next Tab, bash would take a bare @ after \; or \{ for the start of a command.
          text=${text//@/\\@}
        fi
        ;;
    esac

    # The word may be in a comment, which a real line break would end.
    if [[ $open != - ]]; then text=${text//$'\n'/"$open\$'\\n'$open"}; fi
    for ((at = 0; at < ${#stops}; at++)); do
      text=${text//["${stops:at:1}"]/"$open$open${stops:at:1}"}
    done
    quoted+=("$text")
  done
}

TOOL_quote_in_pieces() {
  builtin local pieces quoted
  pieces=()
  TOOL_cut_up "$text"
  TOOL_quote "${pieces[@]}"
  builtin printf -v text %s "${quoted[@]}"
}

# Half a character would take in the quoting that follows it. %q writes one as $'...', if it can see
# that no more of it is coming.
TOOL_needs_bytes() {
  builtin local escaped
  builtin printf -v escaped %q "$text..."
  [[ ${escaped:0:1} != \$ ]] || builtin return 0

  # Shift JIS has a yen sign for the backslash, so bash's patterns can't find what needs quoting.
  [[ $text.\\ != *\\ ]] && builtin test "$escaped" != "$text..."
}

# Writes `text` as a $'...' in ASCII.
TOOL_write_as_bytes() {
  builtin local LC_ALL=C
  builtin printf -v text %q "$text"
  TOOL_use_octal
}

# A \' or \\' in $'...' makes Readline lose track of what's quoted, so these use octal.
TOOL_use_octal() {
  text=${text:2:-1}
  text=${text//\\\\/'\134'}
  text="\$'${text//\'/047}'"
}
