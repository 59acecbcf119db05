# Replies with text that Readline puts in the line as it is, so it's quoted to suit the place.
#
# Given several replies, Readline inserts what they have in common. So the suggestions' common
# prefix is quoted apart from their tails, and the replies are made to differ right after it.
TOOL_reply_with_insertions() {
  builtin local text start common ends quoted tails must_close=
  builtin local is_menu= skips= skipped=0
  COMPREPLY=()

  # Type 37 inserts each reply in turn.
  if [[ ${COMP_TYPE-} == 37 ]]; then is_menu=1; fi

  TOOL_find_common "${suggestions[@]}"
  TOOL_begins_with "$common" "$partial" || common=$partial
  TOOL_cut_off "$kept" "$common"
  start=${ends[0]}
  TOOL_cut_off "$common" "${suggestions[@]}"
  TOOL_quote "$open" '' "$start" "${ends[@]}"
  start=$echoed${quoted[0]} tails=("${quoted[@]:1}")

  if [[ $after${open#-} && $(\builtin bind -v 2> /dev/null) == *'skip-completed-text on'* ]]; then
    skips=1
    TOOL_allow_for_skipping
  fi
  if ((!skipped)) && TOOL_would_lose_closing_quote; then must_close=1 after=${after:1}; fi

  if ((${#tails[@]} > 1)); then
    if [[ $is_menu && $skips ]]; then TOOL_stop_at_separators; fi
    TOOL_part_tails
    if [[ $is_menu ]] && TOOL_menu_could_harm; then builtin return 0; fi
  fi

  for text in "${tails[@]}"; do
    text=$start$text

    # Readline takes a quote at either end of a reply for the one that opens or closes the word.
    if [[ $open != - && $text == "$open"* ]]; then text=$open$text; fi
    if [[ $must_close || ($open != - && ! $after && $skipped == 0 && $text == *"$open") ]]; then
      text+=$open
    fi
    COMPREPLY+=("$text")
  done
}

# Makes the replies differ right after `start`, which is then all that they have in common.
TOOL_part_tails() {
  if [[ $must_close ]]; then
    # The prefix and every reply close the quote themselves, so that it's there whichever is left.
    start+=$open tails=("${tails[@]/#/$open}")
    tails[0]="\$''${tails[0]}"
  elif TOOL_tails_begin_alike; then
    # The backslash of \( and \[ would be inserted alone, unless empty quotes come before one. Where
    # they all begin by leaving the quotes, only the prefix itself can differ from them.
    case $open${tails[0]} in
      -*) tails[0]="''${tails[0]}" ;;
      "$open$open"*) tails+=('') ;;
      *) tails[0]=$open$open${tails[0]} ;;
    esac
  fi
}

# Readline can be set to take A for a, and - for _, so those count as alike too.
TOOL_tails_begin_alike() {
  builtin local tail first="${tails[0]-}"
  first=${first:0:1}
  [[ $first ]] || builtin return 1
  for tail in "${tails[@]}"; do
    tail=${tail:0:1}
    [[ ${tail,} == "${first,}" || $tail$first == [-_][-_] ]] || builtin return 1
  done
}
