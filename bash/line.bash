# Splits `line` as bash would, but without expanding anything. COMP_WORDS won't do, since it keeps
# quotes and breaks words at = and :. This sets:
#   words      the finished words, without quotes or redirections
#   partial    the word at the end of the line, without quotes
#   kept       the start of `partial` that Readline leaves in place when it inserts a reply
#   open       the character that would close what's still open, such as a quote, or - if nothing is
#   expands    if `partial` has an expansion, so that its real text isn't known
#   is_target  if `partial` is the target of a redirection
# It fails after a \' in a $'...' string, which makes Readline lose track of what's quoted.
TOOL_split_line() {
  local at char next closers=- has_word= before_quote=
  words=() partial= kept= expands= is_target=

  for ((at = 0; at < ${#line}; at++)); do
    char=${line:at:1} next=${line:at+1:1} open=${closers: -1}

    # A $ in `closers` stands for the end of a $'...' string.
    case $open$char in
      "''" | '""' | '``' | '))' | '}}' | "\$'") closers=${closers%?} ;;
      \'?) partial+=$char ;;
      ?\\)
        ((++at))
        if [[ $open$next == "\$'" ]]; then return 1; fi
        if [[ $next == $'\n' ]]; then continue; fi
        if [[ $open == \" && $next == [^\$\`\"\\] ]]; then partial+=$char; fi
        partial+=$next
        ;;
      \$?) partial+=$char ;;
      ?\`) partial+=$char expands=1 closers+=$char ;;
      ?\$)
        partial+=$char expands=1
        case $open$next in
          ?\() closers+=')' && ((++at)) ;;
          ?\{) closers+='}' && ((++at)) ;;
          [^\"]\') closers+='$' && ((++at)) ;;
        esac
        ;;
      \"?) partial+=$char ;;
      ?[\'\"]) before_quote=$partial closers+=$char ;;
      ?\() partial+=$char expands=1 closers+=')' ;;
      -[$' \t\n'])
        TOOL_end_word
        continue
        ;;
      -[\<\>])
        # Before a parenthesis this starts a process substitution, which is an ordinary word.
        if [[ $next != \( ]]; then
          if [[ $partial != *[^0-9]* && ! $is_target ]]; then has_word= partial=; fi
          TOOL_end_word
          is_target=1
          if [[ $next == [\&\|] ]]; then ((++at)); fi
          continue
        fi
        ;;
      -\~)
        if [[ ! $has_word || $partial == *= ]]; then expands=1; fi
        partial+=$char
        ;;
      *)
        partial+=$char
        # Readline replaces what follows the last break, and an @ along with it.
        if [[ $open == - && ${COMP_WORDBREAKS-} == *"$char"* ]]; then kept=${partial%@}; fi
        ;;
    esac
    has_word=1
  done

  open=${closers: -1}
  if [[ $open != - ]]; then kept=$before_quote; fi
}

TOOL_end_word() {
  if [[ $has_word && ! $is_target ]]; then words+=("$partial"); fi
  if [[ $has_word ]]; then is_target=; fi
  has_word= partial= kept= expands=
}
