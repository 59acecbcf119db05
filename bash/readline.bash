# A reply only fits the line if Readline agrees on which quote is open, and on what it replaces.
TOOL_readline_agrees() {
  builtin local at quote=-

  # It knows neither $'...' nor that quotes can nest, as in "$(echo "it's")".
  for ((at = 0; at < ${#chars[@]}; at++)); do
    case $quote${chars[at]} in
      "''" | '""') quote=- ;;
      -[\'\"]) quote=${chars[at]} ;;
      [^\']\\) ((++at)) ;;
    esac
  done
  [[ $quote == "$open" ]] || builtin return 1

  # Bash passes what's replaced as $2. A wrapper passes something else, so then this can only look
  # for the $'...\\' that's known to put Readline off.
  if [[ $TOOL_wrapper ]]; then
    [[ $line != *\$\'*\\\\\'* ]]
  else
    # In some locales, [[ could find a difference where there's none.
    builtin test "$2" = "$replaced"
  fi
}
