# Runs TOOL_call and prints its output, or else stops it and fails. It's a subshell, which keeps its
# jobs and their notices from the user's shell.
#
# A local would hide the user's variable of the same name from the source, so here and in the
# callers every local needs the script's prefix.
TOOL_run_source() (
  builtin local TOOL_out TOOL_job
  builtin set +e
  { TOOL_await_job < <(\TOOL_start_job); } {TOOL_out}>&1
) 2> /dev/null

# Job control puts the job in a process group of its own. It's only on while that starts.
TOOL_start_job() {
  builtin set -m
  TOOL_run_job &
  builtin set +m
  builtin wait
}

# Reads what the job prints, and ends the subshell.
TOOL_await_job() {
  builtin local TOOL_status
  IFS= builtin read -r TOOL_job || builtin exit

  # The trap also covers Ctrl-C, which doesn't reach that group.
  builtin trap '\TOOL_stop "$TOOL_job"' EXIT
  IFS= builtin read -r -t "$TOOL_seconds" TOOL_status && [[ $TOOL_status == 0 ]] || builtin exit 1
  builtin trap - EXIT
  builtin wait "$!"
  builtin exit 0
}

# Prints its own process id, and later 0 if the source succeeded.
TOOL_run_job() {
  builtin set +m
  builtin echo "$BASHPID"

  # A child of the source may keep the pipe open, so a random mark says where the output ends.
  builtin local TOOL_end="$RANDOM.$BASHPID.$RANDOM.$RANDOM"
  {
    # `set -a` would have exported these. Unlike `command`, exec finds no builtin.
    builtin export -n "${!TOOL_@}" "${!COMP_@}"
    (builtin exec -- "${TOOL_call[@]}") < /dev/null {TOOL_out}>&-
    builtin printf '%s%d\0' "$TOOL_end" "$(($? != 0))"
  } | {
    TOOL_copy_output >&"$TOOL_out"
    builtin echo "$?"
  }
}

# Copies what comes before the mark, and fails if that's too long or the source failed. Bash can't
# hold a NUL, and dropping one would make another word, so each becomes another control character.
TOOL_copy_output() {
  builtin local LC_ALL=C TMOUT= piece room="$((TOOL_output_limit + ${#TOOL_end} + 2))"

  # With a timeout, reading would take several times as long.
  while IFS= builtin read -r -d '' -n "$room" piece && (((room -= ${#piece} + 1) >= 0)); do
    if [[ $piece == *"$TOOL_end"[01] ]]; then
      builtin printf %s "${piece:0:${#piece}-${#TOOL_end}-1}"
      builtin return "${piece: -1}"
    fi
    builtin printf '%s\a' "$piece"
  done
  builtin return 1
}

# Kills a process and its group. Linux also lists its children, which may be in other groups.
TOOL_stop() {
  builtin local IFS=' ' GLOBIGNORE= list child
  builtin set +f
  builtin shopt -u failglob

  builtin kill -STOP "$1"
  for list in /proc/"$1"/task/*/children; do
    for child in $(< "$list"); do TOOL_stop "$child"; done
  done
  builtin kill -KILL -- "-$1" "$1"
}
