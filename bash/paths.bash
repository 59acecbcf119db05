# Adds the paths that TOOL_answer asked for to `suggestions`, and their last parts to `labels`,
# which is what a list shows. Bash's own completion of paths won't do, since it can leave a $ in a
# file's name unquoted.
TOOL_suggest_paths() {
  builtin local IFS=' ' sought folder typed_folder names name path word
  TOOL_find_sought

  # A process substitution would change $!. The last item is only the here-string's line break.
  builtin mapfile -d / -t names <<< "$(\TOOL_print_names)"
  builtin unset 'names[-1]'

  # Bash's patterns garble some names that don't suit the locale.
  builtin local LC_ALL=C
  folder=${sought%"${sought##*/}"} typed_folder=${path_prefix%"${path_prefix##*/}"}

  for name in "${names[@]}"; do
    if [[ -d $folder$name ]]; then
      name+=/
      builtin compopt -o nospace
    elif [[ $path_kind != files ]] || ! TOOL_has_ending "$folder$name"; then
      builtin continue
    fi

    # Unless the user typed the dash, a name that begins with one mustn't be read as an option.
    path=$typed_folder$name
    if [[ $path == -* && ! $partial ]]; then
      path=./$path

      # Readline would list it and a required option of the same name as one.
      for word in "${required[@]}"; do
        if [[ $word == "$name" ]]; then name=$path; fi
      done
    fi
    TOOL_suggest "$path_lead$path" ''
    labels+=("$name")
  done
}

# Sets `sought` to the path that's typed so far. That has the home folder even for the ~/ of
# --to=~/, which the shell passes on.
TOOL_find_sought() {
  builtin local at part
  sought=$partial
  if [[ ${bare[*]} == *\~* ]]; then
    sought=
    for at in "${!parts[@]}"; do
      part=${parts[at]}
      if [[ $part == '~/' && ${bare[at]-} ]]; then part=${HOME-}/; fi
      sought+=$part
    done
  fi
  sought=${sought:${#path_lead}}
}

# Prints each name that fits `sought`, and a / after it. It's a subshell, as it changes how globs
# work.
TOOL_print_names() (
  builtin local paths path
  builtin unset GLOBIGNORE
  builtin set +f
  builtin shopt -s nullglob
  builtin shopt -u dotglob failglob nocaseglob

  # The user's locale sorts the names, unless a pattern could take a byte of one for a backslash.
  if TOOL_has_byte_pairs; then LC_ALL=C; fi
  paths=("$sought"*)
  LC_ALL=C
  if [[ /$sought == */.. && -d $sought ]]; then builtin printf ../; fi
  for path in "${paths[@]}"; do
    if [[ /$path != */. && /$path != */.. ]]; then builtin printf %s/ "${path##*/}"; fi
  done
)

TOOL_has_ending() {
  builtin local id
  for id in $path_endings; do
    [[ $1 != *"${TOOL_ending[id]}" ]] || builtin return 0
  done
  [[ ! $path_endings ]]
}
