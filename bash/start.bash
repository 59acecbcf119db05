# The user's aliases and functions mustn't stand in for the shell's own commands. So each builtin is
# called through `builtin`, and aliases are off while the functions are read. Bash reads a trap or a
# $(...) again when it runs, so a command there has a backslash too.
#
# Unlike a plain `local`, `builtin local` needs quotes around a value, and can't fill an array.
#
# [[ compares two texts as patterns, even in quotes, and in a locale such as GBK a text may then
# differ from itself. So outside the C locale, whole texts are compared by `builtin test`, which
# goes by bytes.

# Whether a function is named `builtin`. In POSIX mode, no function can stand in for `export`.
TOOL_is_builtin_hidden() (POSIXLY_CORRECT=1; \export -f builtin) 2> /dev/null

TOOL_shell_options=$BASHOPTS
\TOOL_is_builtin_hidden || \builtin shopt -u expand_aliases
