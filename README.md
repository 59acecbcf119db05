# tabwright
Tabwright is a Stet package that gives a command-line program Tab completion in bash. You describe the program's subcommands, options and arguments, and it writes a script that suggests only what may come next. It also answers the same requests directly, so you can test your completions without a shell.

## From a description to a working Tab
Make a small program that will print the script, and add this package to it:

    stet new notes tool empty
    cd notes
    stet add PATH/TO/THIS/FOLDER local/tabwright

Put this in src/main.stet. It describes a command named `notes`, and tests what Tab would suggest.

```stet
import local/tabwright { Command, Option, compile, file, one_of }

fn notes() -> Command {
  Command {
    name: "notes",
    options: [
      Option { names: ["-j", "--json"], description: "Print JSON", is_inherited: true },
      Option { names: ["--style"], takes: :value(one_of(["plain", "wide"])), is_inherited: true },
    ],
    exclusive: [["--json", "--style"]],
    subcommands: [Command { name: "add", rest: file([".md"]) }, Command { name: "list" }],
  }
}

fn main() { Console.print(compile(notes()).bash_script()) }

test "completions" {
  completer = compile(notes())
  expect completer.complete([], "").words() == ["add", "list"]
  expect completer.complete(["list"], "--style=w").words() == ["--style=wide"]
  expect completer.complete(["-j", "list"], "--").words() == []
  expect completer.complete(["add"], "to").paths?.prefix == "to"
}
```

Then run the test, save the script and load it in bash 5. The package is tested with 5.2.

    stet test
    stet run > notes.bash
    source ./notes.bash

Now type `notes l` and press Tab, and the line becomes `notes list`. Where several words fit, a second Tab lists them with their descriptions. To have this in every shell, source the file from your ~/.bashrc. The script stands alone, so your users don't need Stet.

To try the larger example in demo/, run this in the package's own folder:

    stet build demo/main.stet -o tmp/demo
    source <(tmp/demo)    # Now type "ship " and press Tab. "ship deploy -b " lists git's branches.

## Describing a command
A description is made of these types.

| Type | Fields |
|-|-|
| `Command` | `name`, `aliases`, `description`, `options`, `subcommands`, `arguments` (a Value for each position), `rest` (a Value for any number more) and `exclusive` (groups of option names, of which at most one may be given) |
| `Option` | `names` (with their dashes), `description`, `is_inherited`, `is_repeatable`, `is_required` and `takes`, which is `:nothing`, `:value(v)` or `:optional_value(v)`. An optional value has to be attached, as in `--color=never` |
| `Value` | `anything()`, `one_of(words)`, `file()`, `file(endings)`, `folder()` or `listed_by(program, arguments)`. To describe the choices, or to mix the kinds, write `Value { choices: [Choice { word, description }], paths, source }` |
| `Source` | `program`, `arguments` and `time_limit`, which is 2 s by default |

`compile` fails with a `Problem` if a name is malformed or declared twice, a group names an unknown option, or a word is empty or has a control character. It also fails if a source has no program, no time or a NUL in a word, or names an option that's unknown or takes no value.

Otherwise it returns a `Completer`.

| A Completer's | Gives |
|-|-|
| `bash_script()` | The script |
| `complete(words, partial)` | An `Answer` for the finished words after the program's name, and the one being typed. It has `suggestions`, `paths` if file names may come next, and `source` if Tab would run one. Only the script looks at the disk or runs anything |
| `derived_state_count`, `state_count()` | How many states there were before and after merging |

Options may be written `--name value`, `--name=value`, `-name`, `-o value`, `-ovalue` or `-abc`, and may come between arguments. They're suggested once a `-` is typed, or where nothing else can come. After `--`, every word is an argument. After a word that the description doesn't allow, nothing is suggested. NOTES.md has the finer rules.

An option with `is_required: true` needs no dash. Until it has been given, an empty word suggests each of its names, after the subcommands and before the values. From then on it's like any other option. It's still not suggested after `--`, after an option that excludes it, or in place of an option's value.

## Values that are only known on Tab
A source is a program that lists a value's choices. Each line that it prints is a word, and then perhaps a tab and a description. The words join the fixed choices, and follow their rules.

```stet
pods = listed_by("lister", [fixed("pods"), option_value("--namespace", flag: "--ns")])
```

| An argument | Passes |
|-|-|
| `fixed(word)` | That word |
| `option_value(name, flag)` | The last value given to the option, in any form and under any of its names. It belongs to the command that declares the source, or else to the nearest one above that has the name |
| `argument_at(position, flag)` | An argument of the command being typed. The first is at 0 |
| `typed_so_far(flag)` | What's typed of the value itself, even if that's empty |

A flag is optional, and goes before the argument as a word of its own. If the line hasn't given the argument, both are left out. The source isn't run if a word to be passed from the line begins with a dash, or has an expansion that the script can't work out.

It runs once for each Tab, in the user's folder and environment, with empty input and its errors hidden. If it's missing, exits with an error, outlasts its time or prints over 1,000,000 bytes, it's killed with its children, and just the other suggestions are made. [The limits](#limits) have the exceptions.

To test one, look at what would run, and hand over its output:

```stet
answer = completer.complete(["--namespace=dev", "logs"], "w")
expect answer.source?.arguments == ["pods", "--ns", "dev"]
expect answer.with_output("api\nweb\tRunning\n").words() == ["web"]
```

## How it works
A state is a place in the command line: a command, the number of its arguments so far, and whether options have ended. States that offer the same words, and lead to equivalent states, are merged. The options that were given, the value that one is waiting for and the words that a source may need are kept beside the state, so adding options adds no states. The script is those tables and a fixed driver. A program with 15,000 subcommands compiles in about 0.3 s, and its 15,302 states merge into 2,302.

## What's proved
The proofs are about the direct answer, `compile(program).complete(words, partial)`. **What Tab does in a shell is only tested.** That includes that the script gives the same answers, and that descriptions and values never run as shell code. [The limits](#limits) have the cases where those fail.

For every description that compiles and every request, unless a call panics:
- **It suggests exactly what the rules above allow.** No subcommand, option or choice that fits is missing, and nothing else is there. That covers inheritance, groups, required options, clusters and attached values. Paths are asked for just where the description has them, with its endings.
- **It names a source just where that value may come next,** with the program, time limit and arguments that you described. It names none if an argument from the line begins with a dash.
- **No suggestion gives an option that an earlier one excludes,** whether it's a name or a word such as `--style=wide` or `-vfjson`.
- **After a `--` that isn't an option's value,** no option or subcommand is suggested.
- **An option's value is never taken for a subcommand,** even after a cluster such as `-vf`. No option or subcommand is suggested in its place. Whatever the value was, the same words are suggested after it, apart from what a source prints.
- **Marking an option as required takes no suggestion away.** It adds nothing but that option's names, and only on an empty word.
- **Merging states changes no answer,** down to the order and the descriptions.
- **A source's output takes no suggestion away.** Of the words that were read from it, `with_output` adds just those that would be suggested if they were fixed choices. The promises above about exclusion, `--`, an option's value and marking hold whatever it prints. Reading the words from the output is only tested.

Two more things are proved:
- In a description that compiles, no name could mean two subcommands or two options at one place.
- The function that quotes text for the script's tables gives one literal word with exactly that text, by a model of the shell's single quotes.

The claims are on `compile`, `complete`, `with_output`, `merge`, `validate` and `quote`, and in proved.stet. The exact rules that they use are in engine/spec/meaning.stet, and for a source's arguments in engine/spec/calls.stet.

## What's only tested
The tests in tests/ and engine/ need no shell. They establish that:
- The suggestions have the right order and descriptions, and none is repeated. Random requests are compared with a separate model, in tests/model.tests.
- A good description is accepted, the other kinds of bad one are refused, and `compile`, `complete` and `with_output` don't panic.
- A source's output is read by its rules, no two equivalent states are left, and the small helpers, such as `one_of` and `Answer.words`, do what they say.

The scripts in test/ run a real bash, mostly by typing at its prompt. Within the limits below, they establish that:
- **The script gives the direct answers.** The two are compared on 12,000 random requests, and its splitting of lines is compared with bash's own.
- **A completed word reaches the command unchanged, the other words stay as they were, and nothing runs.** That's tried with hostile and random text, in each kind of quotes, with each way of inserting, with the cursor inside the line, and in locales such as GBK.
- **A source is run once, with the right arguments and environment.** One that fails or is interrupted leaves no message and no process.
- **The user's shell is left alone.** Tab changes none of its variables or settings, and runs none of its aliases or functions.
- **The script works however it's reached:** loaded over an older one, loaded on the first Tab, or called through a wrapper.
- **Large inputs finish in time.** The tests have 15,000 subcommands, 20,000 choices, a word of 1 MB and a line of 50 KB.

`stet prove` checks the proofs, and `stet test --scripts` runs all of the tests.

## Limits
These are all limits of Tab in a shell, and none affects the direct answer.

**Where Tab can change what a line means, or insert a name that runs:**
- Inside `$(…)`, `<(…)` or backticks, bash uses its own completion of files and not the script. That can insert a name unquoted, so a file named `a$(reboot)` would run when the line is entered.
- With the cursor right before `;`, `|`, `&`, `(` or `{`, bash hides the rest of the line from the script. If that character is quoted, Tab can unquote it and what follows, as bash's own completion does. That happens after the backslash that escapes it, where the text that's inserted ends in the kind of quote that's open, and with Alt-*.
- A changed `histchars` isn't respected. Only `!` is kept from history expansion.

**Where the script suggests nothing:**
- Bash skips the script after `time`, `if`, `!`, `2>&1`, `&>`, an unquoted backtick or a second unquoted `{`. It also skips it for a partly typed word after one that ends in `;`, `|`, `&`, `(`, `{` or a backtick, even in quotes, as in `tool -m 'select 1;' --js`. It uses its own completion there.
- Tab leaves the line alone where earlier quotes make Readline misjudge where the word starts, as `$'it\'s'` and `"$(echo "it's")"` do. Through a wrapper such as sudo's completion, the script only sees such quotes if they follow the program's name.
- With the cursor inside a word, Tab leaves the line alone between a backslash and what it escapes. So does menu-complete where going through the candidates could break a quote, an escape or a character in the rest of that word.

**What the script can't see in a line:**
- An expansion such as `$FLAGS` or `{a,b}` counts as one unknown word. So Tab can't take account of an option or a `--` that it holds, and a source may be passed the wrong argument by position.
- An alias's options aren't seen. After `alias tool='tool --json'`, Tab may suggest an option that `--json` excludes.
- Lines that are pasted at one prompt are read as one command, with a space for each line break.
- The script can't tell whether a program expands `~`. It completes `--config=~/a` in the home folder, though the shell passes that `~` on as it is.

**The user's shell:**
- The user's aliases and functions are never run and change no answer, whatever their names and whenever they're defined, with two exceptions. Names that begin with `_tabwright_` are the script's own. And it reaches the shell's commands through `builtin`, so while a function has that name, the script neither loads nor suggests anything.
- Completion stops working under `set -k`, or if a read-only variable has the name of one of the script's locals, such as `line`. If COMP_WORDBREAKS is unset, a word such as `--to=x` isn't completed.
- An LC_ALL that isn't installed prints warnings on each Tab.

**Sources:**
- A source gets neither the variables that begin with `COMP_` nor an assignment before the command, as in `PROFILE=prod tool`.
- A source that fails can leave a process behind. A child that has left its process group is only found on Linux, and only while its parent runs.
- After Ctrl-C stops a slow source, bash drops the first letter of the line that's entered next. A second Ctrl-C avoids that.

**Speed:**
- A line of 50 KB takes a few seconds only where the options are few. With 3,000 options it took 35 s.
- One command with 15,000 subcommands and 15,000 choices took 14 s on Tab.
- Bash reads a source's output at about 3 MB a second, which counts towards its time limit. A word of 1 MB takes a few seconds more to insert.
