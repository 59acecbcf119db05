# Reviews

## 2027-01-08, at 0fd95c2
I found four bugs, all in the script, and none in the direct answers or in required options. Everything was run in bash 5.2.15.

What I tried:
- About 80,000 random completions of hostile file names in a terminal, with mixed quotes, the cursor inside the line, Tab, menu-complete and Alt-*, seven Readline settings and two locales.
- About 30 shell settings and traps. Only `set -k`, a read-only variable such as `line`, and an unset COMP_WORDBREAKS stopped completion. An LC_ALL that isn't installed makes each Tab print a warning.
- Required options beside files, after empty quotes and after `--`.
- Sources that fail, are interrupted, read the terminal, leave children, or print up to 1 MB in various shapes.
- 16,000 subcommands, 3,000 options, a group of 500, 300 levels of commands and a folder of 100,000 files.

### Bugs, worst first
**1. With `skip-completed-text` on, Tab can lose the closing quote, and a file's name can then run as code.**
- Input: `Command { name: "tool", rest: file() }`, after `bind 'set skip-completed-text on'`, in a folder with the files `it's.txt` and `x$(>ran) #`. Type `tool 'it' 'x` and Tab. Move the cursor back to just after `it`, and press Tab and Enter.
- Right answer: `tool` gets the two names unchanged, and nothing runs (rule 4). That's what happens with the setting off, and with bash's own completion and the setting on.
- What it did: the line became `tool 'it'\''s.txt 'x$(>ran) #'`. Entering it created `ran`, and `tool` got the one word `it's.txt x`.
- No hostile name is needed to break the line. With the file `Hi!.txt`, Tab after `Hi` in `tool "Hi" b` gives `tool "Hi"\!".txt b`, whose quote is never closed.

**2. After `--option=~/`, the right fixed choice is missed, and a word that isn't a choice is inserted.**
- Input: the option `--key` takes `one_of(["~/.ssh/id_rsa", "/home/me/ca.pem"])`, and HOME is `/home/me`. Press Tab after `tool --key=~/.s`, and after `tool --key=~/c`.
- Right answer: `--key=~/.ssh/id_rsa` for the first, and nothing for the second. The shell passes that `~` on as it is, and those are the direct answers (rule 6). The script gives those answers too when a source prints such words.
- What it did: it suggested nothing for the first. It completed the second to `--key=~/ca.pem`, so the command got `~/ca.pem` in place of the choice `/home/me/ca.pem` (rule 4).

**3. A long line takes a minute where the command has many options.**
- Input: a command the size of a compiler's, with `--flag0` to `--flag2999` and a repeatable `-I` that takes a value. The line has `-I/usr/include/p0` to `-I/usr/include/p2399` (49 KB), and then `--flag2999` and Tab.
- Right answer: README.md says that a line of 50 KB is completed in a few seconds. The direct answer takes 16 ms.
- What it did: Tab took 77 s. With just 100 of those words it took 3 s, and the whole line with just 300 options took 12 s.

**4. Inside double quotes, one long line from a source holds Tab for minutes.**
- Input: a source prints one line of JSON, as a tool might that's set to the wrong format: `[{"a": "b"}, {"a": "b"}, …]` with 80,000 items (960,001 bytes, so within the limit). Type `tool "` and Tab, in a UTF-8 locale.
- Right answer: a second or two, as README.md says of a word of 1,000,000 letters. Without the quote, the script takes 0.5 s.
- What it did: the script took 5 minutes, long after the source had exited. 120 KB took 4 s, 240 KB 15 s and 480 KB 71 s.

### Gaps for the owner to decide
Each of these could hurt a user. README.md or NOTES.md names all but the last.
- **Tab inside `"$(…` can insert code.** With the file `evil/a$(>ran)`, Tab after `echo "$(tool evil/` inserts the name unquoted, and entering the line runs it. That's bash's own completion, but SPEC.md makes no exception.
- **An expansion can hide an option or the marker.** With `X=--json`, `tool $X --p` is completed to `--plain`, which `--json` excludes. With `X=--`, options are still suggested after `$X`.
- **An expansion can shift a source's arguments.** After `tool {a,b} c `, `argument_at(1)` passes `c`, though the command's argument there is `b`.
- **Pasted lines are read as one command.** Paste `tool -n prod logs`, a line break and `tool logs `, and press Tab. The source is passed the first command's `prod`, so it lists words for the wrong place.
- **`--config=~/a` is completed to `--config=~/app.toml`,** which a program can't open unless it expands the `~` itself.
- **A failed source can leave a process.** One that starts `(setsid sleep 60 &)` and then exits with 1 leaves the `sleep` running.
- **Bash skips the script in more places than NOTES.md lists.** It does so after `time`, `if` or `!`. It also does so for a partly typed word after one that ends in `;`, `|`, `&`, `(`, `{` or a backtick, even if that's quoted or escaped. So `tool -m 'select 1;' --js` isn't completed, though `tool -m 'select 1' --js` is. I saw nothing run in those places.
