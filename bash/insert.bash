# Replies with text that Readline puts in the line as it is, so it's quoted to suit the place.
#
# Given several replies, Readline inserts what they have in common. So the suggestions' common
# prefix is quoted apart from their ends, and the replies are made to differ right after it.
#
# The functions in this file share:
#   start       what every reply begins with, which is the common prefix as it has to be typed
#   ends        what follows that prefix in each suggestion
#   tails       what follows `start` in each reply, which is an end as it has to be typed
#   covered     how many characters after the cursor Readline will write over
#   must_close  if the closing quote is among those, so that the replies have to put it back
TOOL_reply_with_insertions() {
  builtin local start ends tails covered=0 must_close= text rest is_menu= menu_skips=
  COMPREPLY=()

  # Type 37 inserts each reply in turn.
  if [[ ${COMP_TYPE-} == 37 ]]; then is_menu=1; fi

  TOOL_quote_suggestions
  if TOOL_may_skip; then
    menu_skips=$is_menu
    TOOL_allow_for_skipping
  fi
  if ((!covered)) && TOOL_would_lose_closing_quote "$menu_skips"; then covered=1 must_close=1; fi

  if ((${#tails[@]} > 1)); then
    rest=${after:covered}
    if [[ $menu_skips ]] && TOOL_may_hide_closing_quote "$rest"; then TOOL_stop_at_separators; fi
    TOOL_part_tails
    if [[ $is_menu ]] && TOOL_menu_could_harm "$rest" "$menu_skips"; then builtin return 0; fi
  fi

  for text in "${tails[@]}"; do
    text=$start$text

    # Readline takes a quote at either end of a reply for the one that opens or closes the word.
    if [[ $open != - && $text == "$open"* ]]; then text=$open$text; fi
    if [[ $must_close || ($open != - && ! $after && $text == *"$open") ]]; then text+=$open; fi
    COMPREPLY+=("$text")
  done
}

# Sets `start`, `ends` and `tails` from the suggestions.
TOOL_quote_suggestions() {
  builtin local common quoted
  TOOL_find_common "${suggestions[@]}"
  TOOL_cut_at_common
  TOOL_quote "$open" '' "$start" "${ends[@]}"
  start=$echoed${quoted[0]} tails=("${quoted[@]:1}")
}

# Sets `ends`, and `start` before it's quoted. It cuts by bytes, as TOOL_cut_off does, but with just
# one change of locale, since those are slow.
TOOL_cut_at_common() {
  builtin local LC_ALL=C
  [[ $common == "$partial"* ]] || common=$partial
  start=${common/#"$kept"} ends=("${suggestions[@]/#"$common"}")
}

# Readline skips as many bytes after the cursor as it finds in the same place in `start`. This puts
# empty quotes in `start` if that would take more than whole characters and escapes, and sets
# `covered` and `must_close` for what's still skipped.
TOOL_allow_for_skipping() {
  builtin local common at stop="''"
  TOOL_begins_with "$start" "$replaced" || builtin return 0
  TOOL_find_common "$start" "$replaced$after"
  TOOL_measure_skip "${common:${#replaced}}"

  at=$((${#replaced} + covered))
  if TOOL_could_skip_more "${after:covered}" "${start:at}"; then
    if [[ $open == \" ]]; then stop='""'; fi
    start=${start:0:at}$stop${start:at}
  fi
}

# Sets `covered` to the size of the whole characters and escapes that the text begins with, and
# `must_close` if the open quote ends among them.
TOOL_measure_skip() {
  builtin local chars at quote="$open"
  TOOL_list_chars "$1"

  # A $ in `quote` stands for a $'...' string, which is skipped whole or not at all.
  for ((at = 0; at < ${#chars[@]}; at++)); do
    case $quote${chars[at]} in
      "''" | '""' | "\$'") quote=- ;;
      -[\'\"]) quote=${chars[at]} ;;
      -\$) quote=\$ at=$((at + 1)) ;;
      [-\"]\\) ((++at)) ;;
    esac
    if [[ $quote != \$ ]] && ((at < ${#chars[@]})); then
      covered=$((at + 1)) must_close=${quote#"$open"}
    fi
  done
}

# Sets `tails` again, with empty quotes that keep each from skipping a separator.
TOOL_stop_at_separators() {
  builtin local quoted
  TOOL_quote "$open" "$TOOL_separators" "${ends[@]}"
  tails=("${quoted[@]}")
}

# Makes the replies differ right after `start`, which is then all that they have in common.
TOOL_part_tails() {
  if [[ $must_close ]]; then
    # The prefix and every reply close the quote themselves, so that it's there whichever is left.
    start+=$open tails=("${tails[@]/#/$open}")
    tails[0]="\$''${tails[0]}"
  elif TOOL_tails_begin_alike; then
    # The backslash of \( and \[ would be inserted alone, unless empty quotes come before one. Where
    # they all begin by leaving the quotes, only the prefix itself can differ from them.
    case $open${tails[0]} in
      -*) tails[0]="''${tails[0]}" ;;
      "$open$open"*) tails+=('') ;;
      *) tails[0]=$open$open${tails[0]} ;;
    esac
  fi
}

# Readline can be set to take A for a, and - for _, so those count as alike too.
TOOL_tails_begin_alike() {
  builtin local tail first="${tails[0]-}"
  first=${first:0:1}
  [[ $first ]] || builtin return 1
  for tail in "${tails[@]}"; do
    tail=${tail:0:1}
    [[ ${tail,} == "${first,}" || $tail$first == [-_][-_] ]] || builtin return 1
  done
}
