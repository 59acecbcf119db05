# Copies the variables that the text names into TOOL_variables. A local would hide the user's
# variable of the same name, so until this has run, every local needs the script's prefix.
TOOL_copy_variables() {
  builtin local TOOL_pieces TOOL_name
  [[ $1 == *\$* ]] || builtin return 0
  builtin mapfile -d \$ -s 1 -t TOOL_pieces <<< "$1"
  for TOOL_name in "${TOOL_pieces[@]}"; do
    TOOL_name=${TOOL_name%%[^a-zA-Z0-9_]*}
    if [[ $TOOL_name == [a-zA-Z_]* ]]; then TOOL_variables[$TOOL_name]=${!TOOL_name-}; fi
  done
}

# Splits `line` as bash would, but without running anything. COMP_WORDS won't do, since it keeps
# quotes and breaks words at = and :. `after` has what follows the cursor. This sets:
#   chars       each character of the line
#   words       the finished words, without quotes or redirections
#   inexact     a 1 at the position of each word, `partial` included, that the shell may expand
#   partial     the word at the end of the line, as the command would get it
#   as_path     `partial` with the home folder for the ~ of --to=~/, which the shell passes on
#   kept        the start of `partial` that stays as it was typed
#   replaced    the end of the word as it was typed, which Readline should replace
#   echoed      as much of `replaced` as is kept, which a reply has to repeat
#   untouched   the typing of the word before `replaced`, apart from a quote that's still open
#   open        the character that would close what's still open, such as a quote, or else -
#   is_unknown  if `partial` has an expansion that this can't work out
#   is_target   if `partial` is the target of a redirection
TOOL_split_line() {
  builtin local at char next closers=- escaped= has_word= is_inexact= bare= as_path_end=0
  builtin local word_start=0 kept_end=0 after_break=0 after_quote=0
  words=() inexact=() partial= as_path= kept= is_unknown= is_target=

  TOOL_list_chars "$line"
  for ((at = 0; at < ${#chars[@]}; at++)); do
    char=${chars[at]} next=${chars[at + 1]-} open=${closers: -1}

    # A $ in `closers` stands for the end of a $'...' string, whose text so far is in `escaped`.
    case $open$char in
      [-\"]\!)
        # History may expand this. Otherwise it's an ordinary character, so the cases go on.
        if [[ $- == *H* && $next == [^$' \t\n'=] && $open$next != '""' ]]; then is_inexact=1; fi
        ;;&
      "''" | '""' | '``' | '))' | '}}' | "\$'")
        if [[ $escaped ]]; then partial+=${escaped@E} escaped=; fi
        closers=${closers%?}
        TOOL_keep_so_far
        ;;
      \'?) partial+=$char ;;
      \$\\) escaped+=$char$next at=$((at + 1)) ;;
      \$?) escaped+=$char ;;
      ?\\)
        ((++at))
        if [[ $next == $'\n' ]]; then builtin continue; fi

        # The cursor is inside an escape, whose other half mustn't be left bare.
        if [[ ! $next && ${after-} ]]; then is_unknown=1; fi
        if [[ $open == \" && $next == [^\$\`\"\\] ]]; then partial+=$char; fi
        partial+=$next
        ;;
      ?\`) partial+=$char is_unknown=1 closers+=$char ;;
      ?\$) TOOL_read_dollar ;;
      \"?) partial+=$char ;;
      ?[\'\"])
        closers+=$char after_quote=$((at + 1))
        TOOL_keep_so_far
        ;;
      ?\() partial+=$char is_unknown=1 closers+=')' ;;
      -[$' \t\n'])
        TOOL_end_word
        builtin continue
        ;;
      -[\<\>])
        # Before a parenthesis this starts a process substitution, which is an ordinary word.
        if [[ $next != \( ]]; then
          if [[ ! $is_target ]] && TOOL_is_descriptor; then has_word=; fi
          if [[ $next == [\&\|] ]]; then ((++at)); fi
          TOOL_end_word
          is_target=1
          builtin continue
        fi
        ;;
      -\~)
        bare+=$char
        if [[ $next == / && (! $has_word || $partial == *=) ]]; then
          TOOL_read_home
        else
          if [[ ! $has_word ]]; then is_inexact=1; fi
          partial+=$char
        fi
        ;;
      *)
        # Readline replaces what follows the last break, and an @ along with it.
        if [[ $open == - && ${COMP_WORDBREAKS-} == *"$char"* ]]; then
          if [[ $char == @ ]]; then
            kept=$partial after_break=$at
          else
            kept=$partial$char after_break=$((at + 1))
          fi
          kept_end=$after_break
        fi
        partial+=$char bare+=$char
        ;;
    esac
    has_word=1
  done

  open=${closers: -1}
  if [[ $open == \$ ]]; then is_unknown=1; fi
  if [[ $is_unknown ]]; then builtin return 0; fi
  TOOL_note_expansions
  as_path+=${partial:as_path_end}

  if [[ $open != - ]]; then after_break=$after_quote; fi
  replaced=${line:after_break} echoed=${line:after_break:kept_end-after_break}
  untouched=${line:word_start:after_break-word_start}
  if [[ $open != - ]]; then untouched=${untouched:0:-1}; fi
}

# Opens a $'...' string, or looks up a plain $NAME that's followed by a / or a ", or else skips the
# start of an expansion.
TOOL_read_dollar() {
  if [[ $open$next == [^\"]\' ]]; then
    closers+='$' at=$((at + 1))
    builtin return 0
  fi

  builtin local name= end="$((at + 1))"
  while [[ ${chars[end]-} == [a-zA-Z0-9_] ]]; do name+=${chars[end]} end=$((end + 1)); done
  if [[ $name == [a-zA-Z_]* && ${chars[end]-} == [/\"] ]]; then
    partial+=${TOOL_variables[$name]-} at=$((end - 1))
    TOOL_keep_so_far
    builtin return 0
  fi

  partial+=$char is_unknown=1
  case $next in
    \() closers+=')' at=$((at + 1)) ;;
    \{) closers+='}' at=$((at + 1)) ;;
  esac
}

# Looks up ~/. Where the shell wouldn't, that's only for `as_path`, which then stands for `partial`
# as far as `as_path_end`.
TOOL_read_home() {
  if [[ ! $has_word ]] || TOOL_is_assignment; then
    partial+=${HOME-}/
  else
    as_path+=${partial:as_path_end}${HOME-}/ partial+='~/' as_path_end=${#partial}
  fi
  at=$((at + 1))
  TOOL_keep_so_far
}

# Whether the word so far is a name=, name+= or name[key]=, after which bash expands a ~.
TOOL_is_assignment() {
  builtin local name="${line:word_start:at-word_start}"
  name=${name%=} name=${name%+} name=${name%\[*\]}
  [[ ! -o posix && $name == [a-zA-Z_]* && $name != *[^a-zA-Z0-9_]* ]]
}

# Whether the word so far is the 2 of 2> or the {name} of {name}>, neither of which has any quotes.
TOOL_is_descriptor() {
  builtin local typed="${line:word_start:at-word_start}"
  typed=${typed//\\$'\n'/}
  [[ $typed != *[^0-9]* || ($typed == \{[a-zA-Z_]*\} && $typed != \{*[^a-zA-Z0-9_]*\}) ]]
}

# `bare` has the word's unquoted characters. These may be a pattern or braces, and bash expands a ~
# in a word that looks like an assignment.
TOOL_note_expansions() {
  if [[ $is_unknown$is_inexact || $bare == *[*?]* || $bare == *\[*\]* || $bare == *\{*,*\}* ||
    $bare == *\{*..*\}* || ($bare == [a-zA-Z_]*=* && $bare == *[=:]\~*) ]]; then
    inexact[${#words[@]}]=1
  fi
}

TOOL_keep_so_far() {
  kept=$partial kept_end=$((at + 1))
}

TOOL_end_word() {
  if [[ $has_word && ! $is_target ]]; then
    TOOL_note_expansions
    words+=("$partial")
  fi
  if [[ $has_word ]]; then is_target=; fi
  has_word= partial= is_unknown= is_inexact= bare= as_path= as_path_end=0
  word_start=$((at + 1)) after_break=$((at + 1))
  TOOL_keep_so_far
}
