# Bash calls this on Tab.
TOOL_complete() {
  if shopt -q nocasematch; then
    shopt -u nocasematch
    TOOL_reply
    shopt -s nocasematch
  else
    TOOL_reply
  fi
}

TOOL_reply() {
  local line=${COMP_LINE:0:COMP_POINT} words partial kept echoed open is_unknown is_target
  local suggestions=() descriptions=() labels path_kind path_endings= path_lead= path_prefix
  COMPREPLY=()

  if ! TOOL_split_line || [[ $is_unknown ]]; then return 0; fi
  if [[ $is_target ]]; then
    path_kind=files path_prefix=$partial
  else
    TOOL_answer "$partial" "${words[@]:1}"
  fi

  labels=("${suggestions[@]}")
  if [[ $path_kind ]]; then TOOL_suggest_paths; fi

  # Type 63 asks for a list to show.
  if [[ ${COMP_TYPE-} == 63 ]] && TOOL_reply_with_listing; then return 0; fi
  TOOL_reply_with_insertions
}

# Replies with lines for a person to read. They aren't quoted, and Readline may insert a reply if
# it's the only one, so this fails unless two of them differ.
TOOL_reply_with_listing() {
  local at width=0 entry has_two=
  for entry in "${labels[@]}"; do
    if ((${#entry} > width)); then width=${#entry}; fi
  done

  for at in "${!labels[@]}"; do
    entry=${labels[at]}
    if [[ ${descriptions[at]} ]]; then
      printf -v entry '%s%*s  (%s)' "$entry" "$((width - ${#entry}))" '' "${descriptions[at]}"
    fi
    COMPREPLY+=("$entry")
    if [[ $entry != "${COMPREPLY[0]}" ]]; then has_two=1; fi
  done
  [[ $has_two ]]
}

# Replies with text that Readline puts in the line as it is, so it's quoted to suit the place.
TOOL_reply_with_insertions() {
  local word text char
  COMPREPLY=()
  for word in "${suggestions[@]}"; do
    text=${word#"$kept"}
    case $open in
      \') text=${text//\'/\'\\\'\'} ;;
      \")
        for char in \\ \$ \` \"; do text=${text//"$char"/"\\$char"}; done
        # Only leaving the quotes hides a ! from history expansion.
        text=${text//\!/\"\\\!\"}
        ;;
      *)
        if [[ $text ]]; then printf -v text %q "$text"; fi
        # At the next Tab, bash would take a bare @ after \; or \{ for the start of a command.
        if [[ $text != \$* ]]; then text=${text//@/\\@}; fi
        ;;
    esac
    text=$echoed$text

    # Readline takes a quote at either end of a reply for the one that opens or closes the word.
    if [[ $open != - && $text == "$open"* ]]; then text=$open$text; fi
    if [[ $open != - && $text == *"$open" ]]; then text+=$open; fi
    COMPREPLY+=("$text")
  done
}

complete -F TOOL_complete -- "${TOOL_names[@]}"
