# The two kinds of reply that give every suggestion at once: on the line, and on the screen.

# Readline removes the open quote before it inserts every reply, so each needs quotes of its own.
TOOL_reply_with_whole_words() {
  builtin local text ends quoted quote="${open#-}"

  # A closing quote after the cursor would be left over.
  if [[ $quote && $after ]]; then builtin return 0; fi

  TOOL_cut_off "$kept" "${suggestions[@]}"
  TOOL_quote "$open" '' "${ends[@]}"
  for text in "${quoted[@]}"; do COMPREPLY+=("$untouched$quote$echoed$text$quote"); done

  # The first word's start, such as --to=, is on the line already. Readline would sort that word
  # among the others, so they go as one reply.
  if [[ $untouched && ${#quoted[@]} != 0 ]]; then
    builtin printf -v text '%s ' "${COMPREPLY[@]}"
    COMPREPLY=("${text:${#untouched}:-1}")
  fi
}

# Replies with lines for a person to read. They aren't quoted, and Readline may insert a reply if
# it's the only one, so this fails unless two of them differ.
TOOL_reply_with_listing() {
  builtin local at width=0 entry has_two=

  # Lining up every description behind one huge word could take gigabytes.
  for entry in "${labels[@]}"; do
    if ((${#entry} > width && ${#entry} < 1000)); then width=${#entry}; fi
  done

  for at in "${!labels[@]}"; do
    entry=${labels[at]}
    if [[ ${descriptions[at]} ]]; then
      builtin printf -v entry '%s%*s  (%s)' "$entry" \
        "$((width > ${#entry} ? width - ${#entry} : 0))" '' "${descriptions[at]}"
    fi
    COMPREPLY+=("$entry")

    # In some locales, [[ could take the same entry for two.
    if [[ ! $has_two ]] && builtin test "$entry" != "${COMPREPLY[0]}"; then has_two=1; fi
  done
  [[ $has_two ]]
}
