# Adds the paths that TOOL_answer asked for to `suggestions`, and their last parts to `labels`.
# Bash's own completion of paths won't do, since it can leave a $ in a file's name unquoted.
TOOL_suggest_paths() {
  local path paths name
  mapfile -d '' -t paths < <(TOOL_print_paths)
  for path in "${paths[@]}"; do
    # Unless the user typed the dash, a name that begins with one mustn't be read as an option.
    if [[ $path == -* && ! $partial ]]; then path=./$path; fi
    TOOL_suggest "$path_lead$path" ''

    name=${path%/}
    name=${name##*/}
    if [[ $path == */ ]]; then
      name+=/
      compopt -o nospace
    fi
    labels+=("$name")
  done
}

# Prints each path and a NUL, with a / after a folder. It's a subshell, as it changes how globs work.
TOOL_print_paths() (
  local IFS=' ' path
  unset GLOBIGNORE
  set +f
  shopt -s nullglob
  shopt -u dotglob failglob nocaseglob

  if [[ /$path_prefix == */.. && -d $path_prefix ]]; then printf '%s/\0' "$path_prefix"; fi
  for path in "$path_prefix"*; do
    if [[ /$path == */. || /$path == */.. ]]; then
      continue
    elif [[ -d $path ]]; then
      printf '%s/\0' "$path"
    elif [[ $path_kind == files ]] && TOOL_has_ending "$path"; then
      printf '%s\0' "$path"
    fi
  done
)

TOOL_has_ending() {
  local id
  for id in $path_endings; do
    [[ $1 != *"${TOOL_ending[id]}" ]] || return 0
  done
  [[ ! $path_endings ]]
}
