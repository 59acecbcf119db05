# Notes

## Rules that must always hold
1. An option is never suggested after one that excludes it.
2. An option is never suggested after `--`, the marker that ends options.
3. A word that is an option's value is never treated as a subcommand.
4. A description, a candidate value or a source's output never runs as shell code: not when the script is loaded, not on Tab, and not when the completed line is entered. The script runs nothing but the source that was described, so it never runs what's typed either. A completed word reaches the command unchanged, and the line's other words stay as they were, whatever the locale or the line editor's settings. The exceptions are in [README.md's limits](README.md#limits), such as where bash hides the rest of the line from the script.
5. Merging states never changes an answer.
6. The script suggests what the package's direct answer says, given the same output from a source, so an author's tests tell the truth. The user's aliases and functions don't change its answers, and it leaves them as they were, apart from the two kinds of name in README.md's limits.
7. Tab runs a source only where its value may come next, once, and with exactly the arguments described.
8. Marking an option as required takes no suggestion away, and adds nothing but that option's names.

## Other rules
- A subcommand is only recognized before its parent's first argument and before `--`. There it wins over a choice with the same name.
- A subcommand can't declare an option name that it inherits. It can reuse one that it doesn't inherit, and the two are different options.
- A group applies to its command and all below it. An option that isn't inherited still excludes inherited ones after a subcommand.
- An option that isn't repeatable isn't suggested again under any of its names. One that's hidden is still read if the user types it.
- A required option counts as given in any form and under any name, even if it's repeatable. It's required in the command that declares it and, if it's inherited, in those below.
- A word is empty if just its quotes have been typed, so required options are suggested after `"` or `''`.
- Choices are suggestions, and any other word is accepted in their place. An argument's choice that begins with `-` is only suggested after `--`.
- Before `--`, any word that begins with `-` is an option, apart from `-` itself. So a negative number there ends the suggestions, unless it's an option's value.
- A word is read as a whole name first, then as `name=value`, and then as a cluster of one-letter ASCII options. Abbreviations aren't recognized.
- A partial word that begins some option's name is completed as a name, and never as an attached value.
- Suggestions are sorted by their bytes, with subcommands first, then options and then values, and none is repeated. A control character in a description becomes a space.
- Folders are suggested along with files. Hidden files need their dot to be typed, and a name that begins with `-` gets `./` unless the dash was typed. A list shows that `./` only where a required option of the same name is beside it.
- Where several candidates fit, Tab inserts just their common prefix, and never half of an escape. For that, one reply may have empty quotes after the prefix, as in `Report\ ''\(1\).pdf`, which shows if you cycle through them. Where that won't do inside quotes, the prefix itself is one of the replies.
- With `skip-completed-text` on, Tab skips only whole characters and escapes, and puts back a closing quote that it skips. It may add empty quotes for that, and then what follows them isn't skipped.
- In a locale such as GBK or Big5, a word that isn't printable text there is written as `$'…'` with its bytes in octal, outside any quotes. In Shift JIS, so is one that has both a character of two bytes and one that the shell would act on. A word of over 256 bytes is quoted in pieces, so just a part of it may be in octal.
- Alt-* inserts every candidate as a whole word, as in `--style=plain --style=wide`. Inside quotes, it only works at the end of the command.
- The `~` of `--config=~/` stands for the home folder only in a path. A source is passed the `~`, as the command is, and only the choices and the source's words that have the `~` fit. After a word's first `name=`, bash does expand it, unless it's in POSIX mode.
- The script looks up `~/`, and a `$NAME` that's followed by `/` or `"`. Any other expansion counts as one unknown word, and isn't completed. Nor is a `$'…'` that's still open. A `$NAME` is taken for one word even if its value has spaces.
- A redirection isn't an argument, and its target is completed as any file.
- A source may name an option of a command above it that isn't inherited. If the nearest option of that name takes no value, compiling is refused, whatever is above it.
- An option that's given without its optional value keeps the value that it had. An empty value counts as given.
- A source's argument by position counts `rest` too, and what follows `--`.
- Among the words from the line that stop a source from being run are `-` itself, a pattern, braces such as `{a,b}`, a `!` that history would expand, and a `~` other than a leading `~/`.
- A line of a source's output is skipped if its word couldn't be a fixed choice, as when the CR of a CR LF ends it. Of repeated words, a fixed choice wins, and then the earliest line.
- A source's word that isn't UTF-8 is skipped, and such a description is left out.
- A source's output ends when it exits. If it succeeded, Tab neither waits for a child that it left running nor stops it.
