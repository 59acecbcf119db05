# Reads a word of `line` as bash would, but without running anything. It starts at `at` in `chars`,
# and moves that on to the blank or the redirection after the word, or past the end. It sets:
#   parts       what the command would get for each character, escape or expansion, by its position
#               in the line. A quote has an empty part, so there are none only if there's no word
#   bare        the ordinary characters that aren't quoted or escaped, also by position
#   word_start  the position of its first character
#   quote_at    the position of its last opening quote
#   plain_from  the position after its last quote or expansion
#   open        the character that would close what's still open, such as a quote, or else -
#   is_unknown  if it has an expansion that this can't work out
#   may_expand  if it has a ! or a leading ~ that the shell may expand
TOOL_read_word() {
  builtin local char next closers=- escaped=
  parts=() bare=() word_start=$at plain_from=$at is_unknown= may_expand=

  for (( ; at < ${#chars[@]}; at++)); do
    char=${chars[at]} next=${chars[at + 1]-} open=${closers: -1}

    # A $ in `closers` stands for the end of a $'...' string, whose text so far is in `escaped`.
    case $open$char in
      -[$' \t\n']) builtin break ;;
      # The last case would do the same for these, but they're by far the most common.
      -[[:alnum:]./_-]) parts[at]=$char bare[at]=$char ;;
      [-\"]\!)
        # History may expand this. Otherwise it's an ordinary character, so the cases go on.
        if [[ $- == *H* && $next == [^$' \t\n'=] && $open$next != '""' ]]; then may_expand=1; fi
        ;;&
      "''" | '""' | '``' | '))' | '}}' | "\$'")
        parts[at]=${escaped@E} escaped= closers=${closers%?} plain_from=$((at + 1))
        ;;
      \'?) parts[at]=$char ;;
      \$\\) escaped+=$char$next at=$((at + 1)) ;;
      \$?) escaped+=$char ;;
      ?\\)
        ((++at))
        if [[ $next == $'\n' ]]; then builtin continue; fi

        # The cursor is inside an escape, whose other half mustn't be left bare.
        if [[ ! $next && ${after-} ]]; then is_unknown=1; fi
        if [[ $open == \" && $next == [^\$\`\"\\] ]]; then next=$char$next; fi
        parts[at]=$next
        ;;
      ?\`) parts[at]=$char is_unknown=1 closers+=$char ;;
      ?\$) TOOL_read_dollar ;;
      \"?) parts[at]=$char ;;
      ?[\'\"]) parts[at]= closers+=$char quote_at=$at plain_from=$((at + 1)) ;;
      ?\() parts[at]=$char is_unknown=1 closers+=')' ;;
      # Before a parenthesis this starts a process substitution, which is an ordinary word.
      -[\<\>]) [[ $next == \( ]] || builtin break ;;
      -\~) TOOL_read_tilde ;;
      *) parts[at]=$char bare[at]=$char ;;
    esac
  done

  open=${closers: -1}
  if [[ $open == \$ ]]; then is_unknown=1; fi
}

# Opens a $'...' string, or looks up a plain $NAME that's followed by a / or a ", or else skips the
# start of an expansion.
TOOL_read_dollar() {
  if [[ $open$next == [^\"]\' ]]; then
    closers+='$' at=$((at + 1))
    builtin return 0
  fi

  builtin local name= end="$((at + 1))"
  while [[ ${chars[end]-} == [a-zA-Z0-9_] ]]; do name+=${chars[end]} end=$((end + 1)); done
  if [[ $name == [a-zA-Z_]* && ${chars[end]-} == [/\"] ]]; then
    parts[at]=${TOOL_variables[$name]-} at=$((end - 1)) plain_from=$end
    builtin return 0
  fi

  parts[at]=$char is_unknown=1
  case $next in
    \() closers+=')' at=$((at + 1)) ;;
    \{) closers+='}' at=$((at + 1)) ;;
  esac
}

# Copies the variables that the text names into TOOL_variables. A local would hide the user's
# variable of the same name, so until this has run, every local needs the script's prefix.
TOOL_copy_variables() {
  builtin local TOOL_pieces TOOL_name
  [[ $1 == *\$* ]] || builtin return 0
  builtin mapfile -d \$ -s 1 -t TOOL_pieces <<< "$1"
  for TOOL_name in "${TOOL_pieces[@]}"; do
    TOOL_name=${TOOL_name%%[^a-zA-Z0-9_]*}
    if [[ $TOOL_name == [a-zA-Z_]* ]]; then TOOL_variables[$TOOL_name]=${!TOOL_name-}; fi
  done
}

# A ~/ at the start of a word or after an = is one part. That's the home folder where the shell
# would expand it, and otherwise stays ~/, as in --to=~/.
TOOL_read_tilde() {
  builtin local has_parts="${#parts[@]}"
  bare[at]=$char
  if [[ $next == / ]] && { ((!has_parts)) || TOOL_follows_equals; }; then
    if ((!has_parts)) || TOOL_is_assignment; then parts[at]=${HOME-}/; else parts[at]='~/'; fi
    at=$((at + 1)) plain_from=$((at + 1))
  else
    if ((!has_parts)); then may_expand=1; fi
    parts[at]=$char
  fi
}

# Whether the word so far ends in an =, whatever quotes it has.
TOOL_follows_equals() {
  builtin local last="$((at - 1))"
  while ((last > word_start)) && [[ ! ${parts[last]-} ]]; do last=$((last - 1)); done
  [[ ${parts[last]-} == *= ]]
}

# Whether the word so far is a name=, name+= or name[key]=, after which bash expands a ~.
TOOL_is_assignment() {
  builtin local name="${line:word_start:at-word_start}"
  name=${name%=} name=${name%+} name=${name%\[*\]}
  [[ ! -o posix && $name == [a-zA-Z_]* && $name != *[^a-zA-Z0-9_]* ]]
}
