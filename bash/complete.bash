# Bash calls this on Tab. The first call's argument only keeps $_ as it was.
TOOL_complete() {
  if ! TOOL_is_builtin_hidden "$_"; then
    builtin local TOOL_last_argument="$_" TOOL_call TOOL_seconds TOOL_output= TOOL_has_run=
    builtin local -A TOOL_variables
    TOOL_call=() TOOL_variables=()
    TOOL_copy_variables "$COMP_LINE"
    TOOL_variables[_]=$TOOL_last_argument

    # If a function called this one, it's a wrapper, such as sudo's completion.
    builtin local TOOL_wrapper="${FUNCNAME[1]-}"

    # A source is run from here, where no local hides the user's environment, and then the line is
    # answered again.
    TOOL_reply_matching_case "$@"
    if ((${#TOOL_call[@]})); then
      TOOL_output=$(\TOOL_run_source) || TOOL_output=
      TOOL_has_run=1
      TOOL_reply_matching_case "$@"
    fi

    # This puts $_ back.
    builtin : "$TOOL_last_argument"
  fi
}

TOOL_reply_matching_case() {
  if builtin shopt -q nocasematch; then
    builtin shopt -u nocasematch
    TOOL_reply "$@"
    builtin shopt -s nocasematch
  else
    TOOL_reply "$@"
  fi
}

# `line` is the command before the cursor, and `after` is the rest of it. The other locals hold each
# stage's results for the later ones, and are described at the function that's named beside them.
TOOL_reply() {
  builtin local line="${COMP_LINE:0:COMP_POINT}" after="${COMP_LINE:COMP_POINT}"
  builtin local parts bare word_start quote_at plain_from open is_unknown  # TOOL_read_word
  builtin local chars words partial inexact is_target                      # TOOL_split_line
  builtin local untouched replaced echoed kept                             # TOOL_find_replaced
  builtin local suggestions descriptions required                          # TOOL_answer
  builtin local path_kind path_endings= path_lead= path_prefix             # TOOL_answer
  builtin local labels                                                     # TOOL_suggest_paths
  COMPREPLY=() suggestions=() descriptions=() required=()

  TOOL_split_line
  [[ ! $is_unknown ]] || builtin return 0
  TOOL_find_replaced
  TOOL_readline_agrees "$@" || builtin return 0

  if [[ $is_target ]]; then
    path_kind=files path_prefix=$partial
  else
    TOOL_answer "$partial" "${words[@]:1}"
    if [[ ${#TOOL_call[@]} != 0 && ! $TOOL_has_run ]]; then builtin return 0; fi
  fi

  labels=("${suggestions[@]}")
  if [[ $path_kind ]]; then TOOL_suggest_paths; fi

  # Type 42 inserts every reply, and type 63 asks for a list to show.
  case ${COMP_TYPE-} in
    42) TOOL_reply_with_whole_words ;;
    63) TOOL_reply_with_listing || TOOL_reply_with_insertions ;;
    *) TOOL_reply_with_insertions ;;
  esac
}
