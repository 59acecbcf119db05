# The functions below treat the tables' text as data. They never evaluate it, expand it a second
# time or do arithmetic on it. They share their callers' local variables.

# Answers a request, which is the partly typed word and then the finished ones. It sets
# `suggestions` and `descriptions`, and `required` to the names that are only there because their
# options are required. If paths may come next, it sets `path_kind` to files or folders, along with
# `path_endings`, `path_lead` and `path_prefix`. If a source should run, it sets TOOL_call to the
# program and its arguments, and TOOL_seconds to its time limit. It takes TOOL_output for what that
# printed, and reads `inexact` from TOOL_split_line.
TOOL_answer() {
  builtin local LC_ALL=C IFS=' ' partial="$1" word
  builtin local state="$TOOL_start" awaited= given option read_options attached_at
  builtin local option_values arguments position=1
  given=() option_values=() arguments=() suggestions=() descriptions=() required=()
  path_kind= path_endings= path_lead= path_prefix= TOOL_call=()

  for word in "${@:2}"; do
    TOOL_step "$word"
    position=$((position + 1))
  done

  if [[ $awaited ]]; then
    TOOL_suggest_value "$awaited" '' "$partial"
  elif [[ ! ${TOOL_state_after_marker[state]} ]]; then
    TOOL_suggest_value "${TOOL_state_value[state]}" '' "$partial"
  elif [[ $partial == -* || (! ${TOOL_state_subcommands[state]} && ${TOOL_state_next[state]} == 0) ]]; then
    TOOL_suggest_option
  else
    TOOL_suggest_without_dash
  fi
}

# Moves past one finished word. State 0 is the dead end.
#
# What's kept for a source gets a dash in front if it's inexact, since that too stops it being run.
TOOL_step() {
  builtin local id dash="${inexact[position]:+-}"
  if [[ $awaited ]]; then
    option_values[${TOOL_option_mark[option]}]=$dash$1 awaited=
  elif [[ ! ${TOOL_state_after_marker[state]} ]]; then
    arguments+=("$dash$1") state=${TOOL_state_next[state]}
  elif [[ $1 == -- ]]; then
    state=${TOOL_state_after_marker[state]}
  elif [[ $1 != -?* ]]; then
    for id in ${TOOL_state_subcommands[state]}; do
      if [[ ${TOOL_subcommand_word[id]} == "$1" ]]; then
        state=${TOOL_subcommand_target[id]}
        builtin return 0
      fi
    done
    arguments+=("$dash$1") state=${TOOL_state_next[state]}
  elif TOOL_read_options "$1"; then
    for id in "${read_options[@]}"; do given[${TOOL_option_mark[id]}]=1; done
    if [[ $attached_at ]]; then
      option_values[${TOOL_option_mark[option]}]=$dash${1:attached_at}
    elif [[ ${TOOL_option_needs_value[option]} ]]; then
      awaited=${TOOL_option_value[option]}
    fi
  else
    state=0
  fi
}

# Reads a word as a name, a name with =value, or a cluster, and fails if it's none of those. It sets
# `read_options`, `option` to the last of them, and `attached_at` to where its value starts, if any.
TOOL_read_options() {
  builtin local name="${1%%=*}" at
  read_options=() attached_at=

  if TOOL_find_option "$name"; then
    read_options=("$option")
    [[ $name != "$1" ]] || builtin return 0
    attached_at=$((${#name} + 1))
    [[ ${TOOL_option_value[option]} ]]
    builtin return
  fi

  [[ $1 == -?* ]] || builtin return 1
  for ((at = 1; at < ${#1}; at++)); do
    TOOL_find_option "-${1:at:1}" || builtin return 1
    read_options+=("$option")
    if [[ ${TOOL_option_value[option]} ]] && ((at + 1 < ${#1})); then
      attached_at=$((at + 1))
      builtin break
    fi
  done
  builtin return 0
}

TOOL_find_option() {
  for option in ${TOOL_state_options[state]}; do
    [[ ${TOOL_option_word[option]} != "$1" ]] || builtin return 0
  done
  builtin return 1
}

TOOL_is_hidden() {
  builtin local mark
  for mark in ${TOOL_option_hidden_by[$1]}; do
    [[ ! ${given[mark]-} ]] || builtin return 0
  done
  builtin return 1
}

TOOL_suggest_option() {
  builtin local id begins_a_name=
  for id in ${TOOL_state_options[state]}; do
    [[ ${TOOL_option_word[id]} == "$partial"* ]] || builtin continue
    begins_a_name=1
    TOOL_is_hidden "$id" || TOOL_suggest "${TOOL_option_word[id]}" "${TOOL_option_description[id]}"
  done

  if [[ ! $begins_a_name ]] && TOOL_read_options "$partial" && [[ $attached_at ]]; then
    for id in "${read_options[@]}"; do
      if TOOL_is_hidden "$id"; then builtin return 0; fi
      given[${TOOL_option_mark[id]}]=1
    done
    TOOL_suggest_value "${TOOL_option_value[option]}" "${partial:0:attached_at}" "${partial:attached_at}"
  fi
}

TOOL_suggest_without_dash() {
  builtin local id word value="${TOOL_state_value[state]}" taken=$'\n'
  for id in ${TOOL_state_subcommands[state]}; do
    word=${TOOL_subcommand_word[id]}
    [[ $word == "$partial"* ]] || builtin continue
    TOOL_suggest "$word" "${TOOL_subcommand_description[id]}"
    taken+=$word$'\n'
  done

  if [[ ! $partial ]]; then TOOL_suggest_required; fi

  # A choice is left out if it would be read as an option or as a subcommand.
  for id in ${TOOL_value_choices[value]}; do
    word=${TOOL_choice_word[id]}
    if [[ $word == "$partial"* && $word != -* && $taken != *$'\n'"$word"$'\n'* ]]; then
      TOOL_suggest "$word" "${TOOL_choice_description[id]}"
    fi
  done
  TOOL_ask_for_paths "$value" '' "$partial"
  TOOL_ask_source "$value" '' "$partial" guarded
}

TOOL_suggest_required() {
  builtin local id
  for id in ${TOOL_state_required[state]}; do
    if [[ ${given[${TOOL_option_mark[id]}]-} ]] || TOOL_is_hidden "$id"; then builtin continue; fi
    TOOL_suggest "${TOOL_option_word[id]}" "${TOOL_option_description[id]}"
    required+=("${TOOL_option_word[id]}")
  done
}

# The arguments are the value's row, what comes before it in the word, and what's typed of it.
TOOL_suggest_value() {
  builtin local id
  for id in ${TOOL_value_choices[$1]}; do
    if [[ ${TOOL_choice_word[id]} == "$3"* ]]; then
      TOOL_suggest "$2${TOOL_choice_word[id]}" "${TOOL_choice_description[id]}"
    fi
  done
  TOOL_ask_for_paths "$@"
  TOOL_ask_source "$@" ''
}

TOOL_ask_for_paths() {
  path_kind=${TOOL_value_paths[$1]} path_endings=${TOOL_value_endings[$1]}
  path_lead=$2 path_prefix=$3
}

# This has a fourth argument, which isn't empty where a word that begins with - would be an option.
TOOL_ask_source() {
  builtin local id key word call
  call=("${TOOL_value_program[$1]}")
  [[ ${call[0]} ]] || builtin return 0

  for id in ${TOOL_value_arguments[$1]}; do
    key=${TOOL_argument_key[id]}
    case ${TOOL_argument_origin[id]} in
      fixed) word=$key ;;
      option) [[ ${option_values[key]+1} ]] && word=${option_values[key]} || builtin continue ;;
      argument) [[ ${arguments[key]+1} ]] && word=${arguments[key]} || builtin continue ;;
      typed) word=${inexact[position]:+-}$3 ;;
    esac

    if [[ $word == -* && ${TOOL_argument_origin[id]} != fixed ]]; then builtin return 0; fi
    if [[ ${TOOL_argument_has_flag[id]} ]]; then call+=("${TOOL_argument_flag[id]}"); fi
    call+=("$word")
  done

  TOOL_call=("${call[@]}") TOOL_seconds=${TOOL_value_seconds[$1]}
  if [[ ${TOOL_output-} ]]; then TOOL_suggest_output "$2" "$3" "$4"; fi
}

TOOL_suggest() {
  suggestions+=("$1")
  descriptions+=("$2")
}
