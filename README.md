# tabwright
Compiles a description of nested commands and their options into a bash completion script that knows what may come next. It also answers completion requests directly, so you can test yours without a shell.

Add it to a program with `stet add PATH/TO/THIS/FOLDER local/tabwright`. Then:

```stet
import local/tabwright { Command, Option, compile, file, one_of }

fn notes() -> Command {
  Command {
    name: "notes",
    options: [
      Option { names: ["-j", "--json"], description: "Print JSON", is_inherited: true },
      Option { names: ["--style"], takes: :value(one_of(["plain", "wide"])), is_inherited: true },
    ],
    exclusive: [["--json", "--style"]],
    subcommands: [Command { name: "add", rest: file([".md"]) }, Command { name: "list" }],
  }
}

fn main() { Console.print(compile(notes()).bash_script()) }

test "completions" {
  completer = compile(notes())
  expect completer.complete([], "").words() == ["add", "list"]
  expect completer.complete(["list"], "--style=w").words() == ["--style=wide"]
  expect completer.complete(["-j", "list"], "--").words() == []
  expect completer.complete(["add"], "to").paths?.prefix == "to"
}
```

Save what it prints, and `source` that file in bash 5 (it's tested with 5.2). The script stands alone, and runs no other program. A second Tab lists the descriptions. To try the larger example in demo/:

    stet build demo/main.stet -o tmp/demo
    source <(tmp/demo)    # Now type "ship " and press Tab.

## Describing a command
| Type | Fields |
|-|-|
| `Command` | `name`, `aliases`, `description`, `options`, `subcommands`, `arguments` (a Value for each position), `rest` (a Value for any number more) and `exclusive` (groups of option names, of which at most one may be given) |
| `Option` | `names` (with their dashes), `description`, `is_inherited`, `is_repeatable` and `takes`, which is `:nothing`, `:value(v)` or `:optional_value(v)`. An optional value has to be attached, as in `--color=never` |
| `Value` | `anything()`, `one_of(words)`, `file()`, `file(endings)` or `folder()`. To describe the choices, or to mix them with paths, write `Value { choices: [Choice { word, description }], paths }` |

`compile` fails with a `Problem` if a name is malformed or declared twice, a group names an unknown option, or a word is empty or has a control character.

| A Completer's | Gives |
|-|-|
| `bash_script()` | The script |
| `complete(words, partial)` | An `Answer` for the finished words after the program's name, and the one being typed. It has `suggestions`, and `paths` if file names may come next. Only the script looks at the disk |
| `derived_state_count`, `state_count()` | How many states there were before and after merging |

Options may be written `--name value`, `--name=value`, `-name`, `-o value`, `-ovalue` or `-abc`, and may come between arguments. They're suggested once a `-` is typed, or where nothing else can come. After `--`, every word is an argument. After a word that the description doesn't allow, nothing is suggested. NOTES.md has the finer rules.

The script has two limits:
- An expansion such as `$FLAGS` counts as one unknown word. So Tab can't take account of an option or a `--` that it holds.
- Tab inside `$(…)` is the shell's own, which can leave a name unquoted.

## How it works
A state is a place in the command line: a command, the number of its arguments so far, and whether options have ended. States that offer the same words, and lead to equivalent states, are merged. The options that were given, and the value that one is waiting for, are kept beside the state, so adding options adds no states. The script is those tables and a fixed driver. A program with 15,000 subcommands compiles in about 0.3 s, and its 15,302 states merge into 2,302.

## What's proved
These hold for `compile(program).complete(words, partial)`, for every description that compiles and every request, on every call that returns:
- **It suggests exactly what the description allows.** Every subcommand, option and choice that may come next is there, nothing else is, and paths are asked for just where the description has them, with its endings. "Allows" is defined in engine/spec/meaning.stet, which reads a line straight from the description. The proof covers inheritance, groups, clusters, attached values and merging.
- **No suggestion gives an option that an earlier one excludes,** whether it's a name or a word such as `--style=wide` or `-vfjson`.
- **After a `--` that isn't an option's value,** only choices and paths are suggested.
- **An option's value is never a subcommand,** even after a cluster such as `-vf`. Only choices and paths are suggested for it, and the same words are suggested afterwards whatever it was.
- **Merging states changes no answer,** down to the order and the descriptions.

A description that compiles is proved to have no name that could mean two subcommands or two options at one place. The function that quotes each cell of the script's tables is proved to give one literal word with exactly the original text, by a model of the shell's single quotes.

The claims are on `compile` and `complete` in tabwright.stet, on `merge`, `validate` and `quote`, and in proved.stet. None of them is about the script's bash code.

## What's only tested
- The order of the suggestions, their descriptions, and that none is repeated. The answers are compared with a separate model, in tests/model.tests.
- That a good description is accepted, that the other kinds of bad one are refused, and that neither `compile` nor `complete` panics.
- That no two equivalent states are left.
- The helpers `one_of`, `file`, `folder` and `anything`, and `Answer.words`.
- That the tables reach the script intact, with every cell quoted, and all of the script's bash code:
  - Its answers, file endings included, are compared with the direct ones on 12,000 random requests, with six programs' scripts loaded into each shell.
  - Its splitting of 3,000 random lines is compared with bash's own.
  - Hostile names, descriptions, choices, endings and file names are completed in an interactive bash, which checks that they arrive unchanged and that nothing runs. That includes menu-complete, Alt-*, the C locale and comments.
  - Candidates that first differ at each pair of special characters are completed in each kind of quotes, and before a closing quote.
  - After quotes that mislead Readline, Tab leaves the line alone.
  - Tab changes none of the shell's variables or settings, and a typed `$name/` is the user's own, whatever its name.
  - A line of 50 KB is completed in a few seconds.
