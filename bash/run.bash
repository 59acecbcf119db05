# Runs TOOL_call and prints its output, or else stops it and fails. It's a subshell, which keeps its
# jobs and their notices from the user's shell.
#
# A local would hide the user's variable of the same name from the source, so here and in the
# callers every local needs the script's prefix.
TOOL_run_source() (
  local TOOL_out TOOL_job TOOL_status
  set +e

  # Job control puts the job in a process group of its own. It's only on while that starts.
  exec {TOOL_out}>&1
  exec < <(set -m; TOOL_run_job & set +m; wait)
  IFS= read -r TOOL_job || exit

  # The trap also covers Ctrl-C, which doesn't reach that group.
  trap 'TOOL_stop "$TOOL_job"' EXIT
  IFS= read -r -t "$TOOL_seconds" TOOL_status && [[ $TOOL_status == 0 ]] || exit 1
  trap - EXIT
  wait "$!"
  exit 0
) 2> /dev/null

# Prints its own process id, and later 0 if the source succeeded.
TOOL_run_job() {
  set +m
  echo "$BASHPID"

  # A child of the source may keep the pipe open, so a random mark says where the output ends.
  local TOOL_end=$RANDOM.$BASHPID.$RANDOM.$RANDOM
  {
    # `set -a` would have exported these. Unlike `command`, exec finds no builtin.
    export -n "${!TOOL_@}" "${!COMP_@}"
    (exec -- "${TOOL_call[@]}" < /dev/null {TOOL_out}>&-)
    printf '%s%d\0' "$TOOL_end" "$(($? != 0))"
  } | {
    TOOL_copy_output >&"$TOOL_out"
    echo "$?"
  }
}

# Copies what comes before the mark, and fails if that's too long or the source failed. Bash can't
# hold a NUL, and dropping one would make another word, so each becomes another control character.
TOOL_copy_output() {
  local LC_ALL=C TMOUT= piece room=$((TOOL_output_limit + ${#TOOL_end} + 2))

  # With a timeout, reading would take several times as long.
  while IFS= read -r -d '' -n "$room" piece && (((room -= ${#piece} + 1) >= 0)); do
    if [[ $piece == *"$TOOL_end"[01] ]]; then
      printf %s "${piece:0:${#piece}-${#TOOL_end}-1}"
      return "${piece: -1}"
    fi
    printf '%s\a' "$piece"
  done
  return 1
}

# Kills a process and its group. Linux also lists its children, which may be in other groups.
TOOL_stop() {
  local IFS=' ' GLOBIGNORE= list child
  set +f
  shopt -u failglob

  builtin kill -STOP "$1"
  for list in /proc/"$1"/task/*/children; do
    for child in $(< "$list"); do TOOL_stop "$child"; done
  done
  builtin kill -KILL -- "-$1" "$1"
}
