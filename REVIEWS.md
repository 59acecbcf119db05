# Reviews

## 2027-01-08, at 0fd95c2
I found four bugs, all in the script, and none in the direct answers or in required options. Everything was run in bash 5.2.15.

What I tried:
- About 80,000 random completions of hostile file names in a terminal, with mixed quotes, the cursor inside the line, Tab, menu-complete and Alt-*, seven Readline settings and two locales.
- About 30 shell settings and traps. Only `set -k`, a read-only variable such as `line`, and an unset COMP_WORDBREAKS stopped completion. An LC_ALL that isn't installed makes each Tab print a warning.
- Required options beside files, after empty quotes and after `--`.
- Sources that fail, are interrupted, read the terminal, leave children, or print up to 1 MB in various shapes.
- 16,000 subcommands, 3,000 options, a group of 500, 300 levels of commands and a folder of 100,000 files.

### Bugs, worst first
**1. With `skip-completed-text` on, Tab can lose the closing quote, and a file's name can then run as code.**
- Input: `Command { name: "tool", rest: file() }`, after `bind 'set skip-completed-text on'`, in a folder with the files `it's.txt` and `x$(>ran) #`. Type `tool 'it' 'x` and Tab. Move the cursor back to just after `it`, and press Tab and Enter.
- Right answer: `tool` gets the two names unchanged, and nothing runs (rule 4). That's what happens with the setting off, and with bash's own completion and the setting on.
- What it did: the line became `tool 'it'\''s.txt 'x$(>ran) #'`. Entering it created `ran`, and `tool` got the one word `it's.txt x`.
- No hostile name is needed to break the line. With the file `Hi!.txt`, Tab after `Hi` in `tool "Hi" b` gives `tool "Hi"\!".txt b`, whose quote is never closed.

**2. After `--option=~/`, the right fixed choice is missed, and a word that isn't a choice is inserted.**
- Input: the option `--key` takes `one_of(["~/.ssh/id_rsa", "/home/me/ca.pem"])`, and HOME is `/home/me`. Press Tab after `tool --key=~/.s`, and after `tool --key=~/c`.
- Right answer: `--key=~/.ssh/id_rsa` for the first, and nothing for the second. The shell passes that `~` on as it is, and those are the direct answers (rule 6). The script gives those answers too when a source prints such words.
- What it did: it suggested nothing for the first. It completed the second to `--key=~/ca.pem`, so the command got `~/ca.pem` in place of the choice `/home/me/ca.pem` (rule 4).

**3. A long line takes a minute where the command has many options.**
- Input: a command the size of a compiler's, with `--flag0` to `--flag2999` and a repeatable `-I` that takes a value. The line has `-I/usr/include/p0` to `-I/usr/include/p2399` (49 KB), and then `--flag2999` and Tab.
- Right answer: README.md says that a line of 50 KB is completed in a few seconds. The direct answer takes 16 ms.
- What it did: Tab took 77 s. With just 100 of those words it took 3 s, and the whole line with just 300 options took 12 s.

**4. Inside double quotes, one long line from a source holds Tab for minutes.**
- Input: a source prints one line of JSON, as a tool might that's set to the wrong format: `[{"a": "b"}, {"a": "b"}, …]` with 80,000 items (960,001 bytes, so within the limit). Type `tool "` and Tab, in a UTF-8 locale.
- Right answer: a second or two, as README.md says of a word of 1,000,000 letters. Without the quote, the script takes 0.5 s.
- What it did: the script took 5 minutes, long after the source had exited. 120 KB took 4 s, 240 KB 15 s and 480 KB 71 s.

### Gaps for the owner to decide
Each of these could hurt a user. README.md or NOTES.md names all but the last.
- **Tab inside `"$(…` can insert code.** With the file `evil/a$(>ran)`, Tab after `echo "$(tool evil/` inserts the name unquoted, and entering the line runs it. That's bash's own completion, but SPEC.md makes no exception.
- **An expansion can hide an option or the marker.** With `X=--json`, `tool $X --p` is completed to `--plain`, which `--json` excludes. With `X=--`, options are still suggested after `$X`.
- **An expansion can shift a source's arguments.** After `tool {a,b} c `, `argument_at(1)` passes `c`, though the command's argument there is `b`.
- **Pasted lines are read as one command.** Paste `tool -n prod logs`, a line break and `tool logs `, and press Tab. The source is passed the first command's `prod`, so it lists words for the wrong place.
- **`--config=~/a` is completed to `--config=~/app.toml`,** which a program can't open unless it expands the `~` itself.
- **A failed source can leave a process.** One that starts `(setsid sleep 60 &)` and then exits with 1 leaves the `sleep` running.
- **Bash skips the script in more places than NOTES.md lists.** It does so after `time`, `if` or `!`. It also does so for a partly typed word after one that ends in `;`, `|`, `&`, `(`, `{` or a backtick, even if that's quoted or escaped. So `tool -m 'select 1;' --js` isn't completed, though `tool -m 'select 1' --js` is. I saw nothing run in those places.

## 2027-01-08, second review, at 6f56ba3
I found four more bugs, all in the script, and none in the direct answers. The code hasn't changed since the review above, so its bugs are still open. Everything was run in bash 5.2.15, on scripts from a separate program that imports the package.

What I tried:
- Eight more locales, set by LANG alone: English, German and Turkish UTF-8, Latin-1, EUC-JP, GBK, GB18030 and Big5.
- About 24,000 random paths in a terminal, completed a folder at a time, with control characters and bytes that aren't UTF-8.
- Every Unicode character in a source's word and in its description. The script and the direct answer agreed on all of them.
- Each `shopt` setting on and off, nearly all of `set -o`, five BASH_COMPAT levels, vi mode, aliases, and assignments before the command.
- Ctrl-C, Ctrl-Z, Ctrl-\\, a resize, typing ahead and a background job's end while a source runs. Also 1,500 Tabs in a row, a source with no `#!`, and control characters in its fixed words.
- 15,000 subcommands with 150,000 different options, which compile in under a second and load in 1.5 s. One command with 15,000 subcommands and 15,000 choices takes 14 s on Tab.

### Bugs, worst first
**1. In a GBK, GB18030 or Big5 locale, a choice, a source's word or a file's name can run as code.**
- Input: `Command { name: "tool", rest: file() }`, with `LANG=zh_CN.GBK`, in a folder with the file `z中$(>ran)`, whose name is in UTF-8. Type `tool "z`, Tab and Enter. A source that prints that word does the same, and so does the fixed choice `中$(>ran)`.
- Right answer: `tool` gets the word unchanged, and nothing runs (SPEC.md and rule 4, which make no exception for a locale). That's what happens with no quote or a single quote, and in the other locales.
- What it did: the line became `tool "z中\$(>ran)"`. Entering it created `ran`, and `tool` got `z中\`. Bash's own completion of files has the same fault.

**2. If the user has an alias or a function named `exit`, Tab runs it, and a source's failure and time limit are ignored.**
- Input: `alias exit='tmux detach'` before the script is loaded, as in a .bashrc that keeps a tmux session from being closed. The command is `Command { name: "tool", rest: listed_by("lister") }`. Type `tool ` and Tab.
- Right answer: Tab runs no program but `lister`. If that fails or outlasts its 2 s, it's killed and its words aren't suggested (README.md).
- What it did: each Tab ran `tmux detach 0`, even where the source succeeded. A source that printed `web` and exited with 1 had `web` inserted. One that slept for 9 s held Tab for all 9 s. A function `exit` that returns does the same. Even with `alias exit='history -a; exit'`, which does exit, the failed source's word was inserted.

**3. A source doesn't get the user's variables whose names begin with `COMP_`.**
- Input: `COMP_HOME=x` is exported, and the source is `echo "at-${COMP_HOME-unset}"`. Type `tool ` and Tab.
- Right answer: `at-x`, which is what it prints at the prompt. README.md says that a source runs in the user's environment, and this variable isn't one of bash's.
- What it did: it inserted `at-unset`, with no warning. So a program that's configured by such variables lists words from its defaults.

**4. A file whose name isn't UTF-8 can be completed to garbage.**
- Input: in a UTF-8 locale, the folder `d` has the one file made by `touch $'d/a\\\xe9\\b'`, with a Latin-1 `é` between two backslashes. Type `tool d/`, Tab and Enter. Such names are rare: 21 ordinary names in Shift JIS and Big5 were all completed correctly.
- Right answer: `tool` gets that name unchanged (rule 4), as it does with bash's own completion.
- What it did: it inserted `$'d/a\134\234[\005'`, which names no file. The last bytes differ from one shell to the next. Each kind of quotes does it.

The earlier review's bug 4 has a milder form that needs no quote. One line of 56,000 e-mail addresses with commas between them (952 KB) holds Tab for 24 s.

### Gaps for the owner to decide
Each of these could hurt a user. NOTES.md names the first in part, and none of the others.
- **Tab inside backticks can insert code, as it can inside `"$(…`.** With the file `b$(>ran)`, Tab after ``echo `tool "b`` inserts a name that runs once the backtick is closed and the line is entered. That's bash's own completion, but README.md only warns of `$(…)`.
- **After Ctrl-C stops a slow source, the line that's entered loses its first letter.** Type `tool `, Tab, Ctrl-C, Ctrl-U, `echo hi` and Enter, and bash runs `cho hi`. A second Ctrl-C avoids it. Bash does this for any completion that's interrupted in a `$(…)`.
- **An assignment before the command doesn't reach the source.** After `PROFILE=prod tool `, Tab lists the words for the shell's own PROFILE, and so for the wrong place.
- **An alias can hide an option.** With `alias tool='tool --json'`, `tool --pl` is completed to `--plain`, which `--json` excludes.
- **Inside double quotes, only `!` is kept from history expansion.** With `histchars='+^'`, a name that had `+%e.txt` in it reached the command without the `+%`.
