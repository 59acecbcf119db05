# Notes

## Open questions
- **Which shell?** SPEC.md says "a shell". The script is for bash, the one shell that it could be tested in. The tables don't depend on it.
- **Is the set of options typed so far a part of the state?** If it were, a command with 40 options would have 2^40 states. So a state is a place in the command line, and the options that were typed, and the value that one of them waits for, are kept beside it.
- **What follows a word that the description doesn't allow?** Nothing is suggested. An unknown option may take a value, or be an abbreviation of one that excludes others, so any guess could break a rule below.
- **What follows an expansion that the script can't work out?** It counts as one word, and suggestions go on. So after `tool $FLAGS`, rules 1 to 3 can't take account of what's in `FLAGS`, or of its being empty or several words. The alternative is to suggest nothing after any unquoted expansion or pattern, even `*.txt`.
- **Should `--config=~/` be completed?** It is, as bash does for other commands, but the shell passes that `~` on as it is. The alternative is to write out the home folder.

## Rules that must always hold
1. An option is never suggested after one that excludes it.
2. An option is never suggested after `--`, the marker that ends options.
3. A word that is an option's value is never treated as a subcommand.
4. A description or a candidate value never runs as shell code: not when the script is loaded, not on Tab, and not when the completed line is entered.
5. Merging states never changes an answer.
6. The script suggests what the package's direct answer says, so an author's tests tell the truth.

## Other rules
- A subcommand is only recognized before its parent's first argument and before `--`. There it wins over a choice with the same name.
- A subcommand can't declare an option name that it inherits. It can reuse one that it doesn't inherit, and the two are different options.
- A group applies to its command and all below it. An option that isn't inherited still excludes inherited ones after a subcommand.
- An option that isn't repeatable isn't suggested again under any of its names. One that's hidden is still read if the user types it.
- Choices are suggestions, and any other word is accepted in their place. An argument's choice that begins with `-` is only suggested after `--`.
- Before `--`, any word that begins with `-` is an option, apart from `-` itself. So a negative number there ends the suggestions, unless it's an option's value.
- A word is read as a whole name first, then as `name=value`, and then as a cluster of one-letter ASCII options. Abbreviations aren't recognized.
- A partial word that begins some option's name is completed as a name, and never as an attached value.
- Suggestions are sorted by their bytes, with subcommands first. A control character in a description becomes a space.
- Folders are suggested along with files. Hidden files need their dot to be typed, and a name that begins with `-` gets `./` unless the dash was typed.
- Where several candidates fit, Tab inserts just their common prefix, and never half of an escape. For that, one reply may have empty quotes after the prefix, as in `Report\ ''\(1\).pdf`, which shows if you cycle through them.
- Alt-* inserts every candidate as a whole word, as in `--style=plain --style=wide`. Inside quotes, it only works at the end of the command.
- The script looks up `~/`, and a `$NAME` that's followed by `/` or `"`. Any other expansion counts as one unknown word, and isn't completed. Nor is a `$'…'` that's still open. A `$NAME` is taken for one word even if its value has spaces.
- A redirection isn't an argument, and its target is completed as any file.
- Bash itself doesn't call the script after `2>&1`, `&>` or an unquoted backtick, or for a command inside `$(…)` or `<(…)`. There it uses its own completion of files, which rule 4 doesn't cover: inside `"$(…` it leaves a file's name unquoted.
- Where several lines were pasted at one prompt, bash passes them as one command, and the script reads a line break as a space.
- Nothing is suggested where earlier quotes make Readline misjudge where the current word starts, as `$'it\'s'` and `"$(echo "it's")"` do. Through a wrapper such as sudo's completion, the script only sees such quotes if they follow the program's name.
