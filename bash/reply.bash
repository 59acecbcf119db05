# Bash calls this on Tab. The first call's argument only keeps $_ as it was.
TOOL_complete() {
  if ! TOOL_is_builtin_hidden "$_"; then
    builtin local TOOL_last_argument="$_" TOOL_call TOOL_seconds TOOL_output= TOOL_has_run=
    builtin local -A TOOL_variables
    TOOL_call=() TOOL_variables=()
    TOOL_copy_variables "$COMP_LINE"
    TOOL_variables[_]=$TOOL_last_argument

    # A source is run from here, where no local hides the user's environment, and then the line is
    # answered again.
    TOOL_reply_matching_case "$@"
    if ((${#TOOL_call[@]})); then
      TOOL_output=$(\TOOL_run_source) || TOOL_output=
      TOOL_has_run=1
      TOOL_reply_matching_case "$@"
    fi

    # This puts $_ back.
    builtin : "$TOOL_last_argument"
  fi
}

TOOL_reply_matching_case() {
  if builtin shopt -q nocasematch; then
    builtin shopt -u nocasematch
    TOOL_reply "$@"
    builtin shopt -s nocasematch
  else
    TOOL_reply "$@"
  fi
}

TOOL_reply() {
  builtin local line="${COMP_LINE:0:COMP_POINT}" after="${COMP_LINE:COMP_POINT}"
  builtin local chars words partial kept replaced echoed untouched inexact as_path open
  builtin local is_unknown is_target suggestions descriptions required labels stops=
  builtin local path_kind path_endings= path_lead= path_prefix
  COMPREPLY=() suggestions=() descriptions=() required=()

  TOOL_split_line
  if [[ $is_unknown ]] || ! TOOL_readline_agrees "$@"; then builtin return 0; fi
  if [[ $is_target ]]; then
    path_kind=files path_prefix=$partial
  else
    TOOL_answer "$partial" "${words[@]:1}"
    if [[ ${#TOOL_call[@]} != 0 && ! $TOOL_has_run ]]; then builtin return 0; fi
  fi

  labels=("${suggestions[@]}")
  if [[ $path_kind ]]; then TOOL_suggest_paths; fi

  # Type 42 inserts every reply, and type 63 asks for a list to show.
  case ${COMP_TYPE-} in
    42) TOOL_reply_with_whole_words ;;
    63) TOOL_reply_with_listing || TOOL_reply_with_insertions ;;
    *) TOOL_reply_with_insertions ;;
  esac
}

# A reply only fits the line if Readline agrees on which quote is open, and on what it replaces.
TOOL_readline_agrees() {
  builtin local at quote=-

  # It knows neither $'...' nor that quotes can nest, as in "$(echo "it's")".
  for ((at = 0; at < ${#chars[@]}; at++)); do
    case $quote${chars[at]} in
      "''" | '""') quote=- ;;
      -[\'\"]) quote=${chars[at]} ;;
      [^\']\\) ((++at)) ;;
    esac
  done
  [[ $quote == "$open" ]] || builtin return 1

  # Bash passes what's replaced as $2. A wrapper, such as sudo's completion, passes something else,
  # so then this can only look for the $'...\\' that's known to put it off.
  if [[ ${FUNCNAME[4]-} ]]; then
    [[ $line != *\$\'*\\\\\'* ]]
  else
    builtin test "$2" = "$replaced"
  fi
}

# Readline removes the open quote before it inserts every reply, so each needs quotes of its own.
TOOL_reply_with_whole_words() {
  builtin local text ends quoted quote="${open#-}"

  # A closing quote after the cursor would be left over.
  if [[ $quote && $after ]]; then builtin return 0; fi

  TOOL_cut_off "$kept" "${suggestions[@]}"
  TOOL_quote "${ends[@]}"
  for text in "${quoted[@]}"; do COMPREPLY+=("$untouched$quote$echoed$text$quote"); done

  # The first word's start, such as --to=, is on the line already. Readline would sort that word
  # among the others, so they go as one reply.
  if [[ $untouched && ${#quoted[@]} != 0 ]]; then
    builtin printf -v text '%s ' "${COMPREPLY[@]}"
    COMPREPLY=("${text:${#untouched}:-1}")
  fi
}

# Replies with lines for a person to read. They aren't quoted, and Readline may insert a reply if
# it's the only one, so this fails unless two of them differ.
TOOL_reply_with_listing() {
  builtin local at width=0 entry has_two=

  # Lining up every description behind one huge word could take gigabytes.
  for entry in "${labels[@]}"; do
    if ((${#entry} > width && ${#entry} < 1000)); then width=${#entry}; fi
  done

  for at in "${!labels[@]}"; do
    entry=${labels[at]}
    if [[ ${descriptions[at]} ]]; then
      builtin printf -v entry '%s%*s  (%s)' "$entry" \
        "$((width > ${#entry} ? width - ${#entry} : 0))" '' "${descriptions[at]}"
    fi
    COMPREPLY+=("$entry")
    if [[ ! $has_two ]] && builtin test "$entry" != "${COMPREPLY[0]}"; then has_two=1; fi
  done
  [[ $has_two ]]
}

# Replies with text that Readline puts in the line as it is, so it's quoted to suit the place.
#
# Given several replies, Readline inserts what they have in common. So the suggestions' common
# prefix is quoted apart from their tails, and the replies are made to differ right after it.
TOOL_reply_with_insertions() {
  builtin local text start common ends quoted tails must_close=
  builtin local is_menu= skips= skipped=0
  COMPREPLY=()

  # Type 37 inserts each reply in turn.
  if [[ ${COMP_TYPE-} == 37 ]]; then is_menu=1; fi

  TOOL_find_common "${suggestions[@]}"
  TOOL_begins_with "$common" "$partial" || common=$partial
  TOOL_cut_off "$kept" "$common"
  start=${ends[0]}
  TOOL_cut_off "$common" "${suggestions[@]}"
  TOOL_quote "$start" "${ends[@]}"
  start=$echoed${quoted[0]} tails=("${quoted[@]:1}")

  if [[ $after${open#-} && $(\builtin bind -v 2> /dev/null) == *'skip-completed-text on'* ]]; then
    skips=1
    TOOL_allow_for_skipping
  fi
  if ((!skipped)) && TOOL_would_lose_closing_quote; then must_close=1 after=${after:1}; fi

  if ((${#tails[@]} > 1)); then
    if [[ $is_menu && $skips ]]; then TOOL_stop_at_separators; fi
    TOOL_part_tails
    if [[ $is_menu ]] && TOOL_menu_could_harm; then builtin return 0; fi
  fi

  for text in "${tails[@]}"; do
    text=$start$text

    # Readline takes a quote at either end of a reply for the one that opens or closes the word.
    if [[ $open != - && $text == "$open"* ]]; then text=$open$text; fi
    if [[ $must_close || ($open != - && ! $after && $skipped == 0 && $text == *"$open") ]]; then
      text+=$open
    fi
    COMPREPLY+=("$text")
  done
}

# Makes the replies differ right after `start`, which is then all that they have in common.
TOOL_part_tails() {
  if [[ $must_close ]]; then
    # The prefix and every reply close the quote themselves, so that it's there whichever is left.
    start+=$open tails=("${tails[@]/#/$open}")
    tails[0]="\$''${tails[0]}"
  elif TOOL_tails_begin_alike; then
    # The backslash of \( and \[ would be inserted alone, unless empty quotes come before one. Where
    # they all begin by leaving the quotes, only the prefix itself can differ from them.
    case $open${tails[0]} in
      -*) tails[0]="''${tails[0]}" ;;
      "$open$open"*) tails+=('') ;;
      *) tails[0]=$open$open${tails[0]} ;;
    esac
  fi
}

# Readline can be set to take A for a, and - for _, so those count as alike too.
TOOL_tails_begin_alike() {
  builtin local tail first="${tails[0]-}"
  first=${first:0:1}
  [[ $first ]] || builtin return 1
  for tail in "${tails[@]}"; do
    tail=${tail:0:1}
    [[ ${tail,} == "${first,}" || $tail$first == [-_][-_] ]] || builtin return 1
  done
}
