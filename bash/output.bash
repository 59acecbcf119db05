# The characters besides ASCII's controls that are unsafe to print, as patterns for their bytes.
TOOL_unsafe=(
  $'\xc2[\x80-\x9f]' $'\xd8\x9c' $'\xe2\x80[\x8e\x8f\xa8-\xae]' $'\xe2\x81[\xa6-\xa9]'
  $'\xf4\x8f[\xba\xbb][\x80-\xbf]'
)

# Adds the words in TOOL_output that fit, and that haven't been suggested already. The arguments are
# what comes before the value in the word, what's typed of it, and whether a dash can't begin it.
TOOL_suggest_output() {
  builtin local lines fitting entry word completed description pieces pattern suspect='[^ -~]'
  fitting=()

  # An associative array's key is never evaluated. The x keeps it from being @ or *.
  builtin local -A seen
  seen=()
  for word in "${suggestions[@]}"; do seen[x$word]=1; done

  builtin mapfile -t lines <<< "$TOOL_output"
  for entry in "${lines[@]}"; do
    if [[ $entry == "$2"* ]]; then fitting+=("$entry"); fi
  done

  # Checking all the lines at once is several times faster than checking each.
  if TOOL_is_plain_text "${fitting[*]}"; then suspect='[[:cntrl:]]'; fi

  for entry in "${fitting[@]}"; do
    # With %%, this would take quadratic time.
    word=${entry/$'\t'*}
    completed=$1$word
    [[ $word && $word == "$2"* && ! ${seen[x$completed]-} && ! ($3 && $word == -*) ]] ||
      builtin continue
    description=${entry:${#word}+1}

    if [[ $word$description == *$suspect* ]]; then
      [[ $word != *[[:cntrl:]]* ]] && TOOL_is_utf8 "$word" || builtin continue
      TOOL_is_utf8 "$description" || description=
      pieces=()
      TOOL_cut_up "$description"
      pieces=("${pieces[@]//[[:cntrl:]]/ }")
      for pattern in "${TOOL_unsafe[@]}"; do
        [[ $word != *$pattern* ]] || builtin continue 2
        pieces=("${pieces[@]//$pattern/ }")
      done
      builtin printf -v description %s "${pieces[@]}"
    fi

    seen[x$completed]=1 suggestions+=("$completed") descriptions+=("$description")
  done
}

# Whether nothing but ASCII's controls could be wrong with the text.
TOOL_is_plain_text() {
  builtin local pattern
  [[ $1 == *[$'\x80'-$'\xff']* ]] || builtin return 0
  for pattern in "${TOOL_unsafe[@]}"; do [[ $1 != *$pattern* ]] || builtin return 1; done
  TOOL_is_utf8 "$1"
}

TOOL_is_utf8() {
  case " $1 " in
    # A character has too few bytes, or too many.
    *[$'\xc2'-$'\xf4'][^$'\x80'-$'\xbf']* | *[$'\xe0'-$'\xf4']?[^$'\x80'-$'\xbf']*) ;;
    *[$'\xf0'-$'\xf4']??[^$'\x80'-$'\xbf']* | *[^$'\x80'-$'\xff'][$'\x80'-$'\xbf']*) ;;
    *[$'\xc2'-$'\xdf']?[$'\x80'-$'\xbf']* | *[$'\xe0'-$'\xef']??[$'\x80'-$'\xbf']*) ;;
    *[$'\xf0'-$'\xf4']???[$'\x80'-$'\xbf']*) ;;
    # It has a shorter form, is a surrogate or is past the end of Unicode.
    *[$'\xc0\xc1\xf5'-$'\xff']* | *$'\xe0'[$'\x80'-$'\x9f']* | *$'\xf0'[$'\x80'-$'\x8f']*) ;;
    *$'\xed'[$'\xa0'-$'\xbf']* | *$'\xf4'[$'\x90'-$'\xbf']*) ;;
    *) builtin return 0 ;;
  esac
  builtin return 1
}
