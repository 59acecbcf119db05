# Readline replaces only the end of a word: what follows the open quote, or else the last break,
# such as an =. From what TOOL_read_word set for the last word, this sets:
#   untouched  the typing of the word before that, apart from the open quote
#   replaced   the rest of its typing
#   echoed     the start of `replaced` up to its last quote or expansion, which a reply repeats
#   kept       the start of `partial` that `untouched` and `echoed` stand for
TOOL_find_replaced() {
  builtin local at from="$word_start" kept_end
  if [[ $open == - ]]; then
    for at in "${!bare[@]}"; do
      [[ ${COMP_WORDBREAKS-} == *"${bare[at]}"* && ${bare[at]} != \~ ]] || builtin continue

      # An @ is replaced along with what follows it.
      if [[ ${bare[at]} == @ ]]; then from=$at; else from=$((at + 1)); fi
    done
    untouched=${line:word_start:from-word_start}
  else
    from=$((quote_at + 1)) untouched=${line:word_start:quote_at-word_start}
  fi

  kept_end=$((plain_from > from ? plain_from : from))
  replaced=${line:from} echoed=${line:from:kept_end-from} kept=
  for ((at = word_start; at < kept_end; at++)); do kept+=${parts[at]-}; done
}

# A reply only fits the line if Readline agrees on which quote is open, and on what it replaces.
TOOL_readline_agrees() {
  builtin local char quote=- is_escaped=

  # It knows neither $'...' nor that quotes can nest, as in "$(echo "it's")".
  for char in "${chars[@]}"; do
    case $is_escaped$quote$char in
      1*) is_escaped= ;;
      "''" | '""') quote=- ;;
      -[\'\"]) quote=$char ;;
      [^\']\\) is_escaped=1 ;;
    esac
  done
  [[ $quote == "$open" ]] || builtin return 1

  # Bash passes what's replaced as $2. A wrapper passes something else, so then this can only look
  # for the $'...\\' that's known to put Readline off.
  if [[ $TOOL_wrapper ]]; then
    [[ $line != *\$\'*\\\\\'* ]]
  else
    # In some locales, [[ could find a difference where there's none.
    builtin test "$2" = "$replaced"
  fi
}
