# tabwright
Compiles a description of nested commands and their options into a bash completion script that knows what may come next. It also answers completion requests directly, so you can test yours without a shell.

Add it to a program with `stet add PATH/TO/THIS/FOLDER local/tabwright`. Then:

```stet
import local/tabwright { Command, Option, compile, file, one_of }

fn notes() -> Command {
  Command {
    name: "notes",
    options: [
      Option { names: ["-j", "--json"], description: "Print JSON", is_inherited: true },
      Option { names: ["--style"], takes: :value(one_of(["plain", "wide"])), is_inherited: true },
    ],
    exclusive: [["--json", "--style"]],
    subcommands: [Command { name: "add", rest: file([".md"]) }, Command { name: "list" }],
  }
}

fn main() { Console.print(compile(notes()).bash_script()) }

test "completions" {
  completer = compile(notes())
  expect completer.complete([], "").words() == ["add", "list"]
  expect completer.complete(["list"], "--style=w").words() == ["--style=wide"]
  expect completer.complete(["-j", "list"], "--").words() == []
  expect completer.complete(["add"], "to").paths?.prefix == "to"
}
```

Save what it prints, and `source` that file in bash 5 (it's tested with 5.2). The script stands alone, and runs no other program. A second Tab lists the descriptions. To try the larger example in demo/:

    stet build demo/main.stet -o tmp/demo
    source <(tmp/demo)    # Now type "ship " and press Tab.

## Describing a command
| Type | Fields |
|-|-|
| `Command` | `name`, `aliases`, `description`, `options`, `subcommands`, `arguments` (a Value for each position), `rest` (a Value for any number more) and `exclusive` (groups of option names, of which at most one may be given) |
| `Option` | `names` (with their dashes), `description`, `is_inherited`, `is_repeatable` and `takes`, which is `:nothing`, `:value(v)` or `:optional_value(v)`. An optional value has to be attached, as in `--color=never` |
| `Value` | `anything()`, `one_of(words)`, `file()`, `file(endings)` or `folder()`. To describe the choices, or to mix them with paths, write `Value { choices: [Choice { word, description }], paths }` |

`compile` fails with a `Problem` if a name is malformed or declared twice, a group names an unknown option, or a word is empty or has a control character.

| A Completer's | Gives |
|-|-|
| `bash_script()` | The script |
| `complete(words, partial)` | An `Answer` for the finished words after the program's name, and the one being typed. It has `suggestions`, and `paths` if file names may come next. Only the script looks at the disk |
| `derived_state_count`, `state_count()` | How many states there were before and after merging |

Options may be written `--name value`, `--name=value`, `-name`, `-o value`, `-ovalue` or `-abc`, and may come between arguments. They're suggested once a `-` is typed, or where nothing else can come. After `--`, every word is an argument. After a word that the description doesn't allow, nothing is suggested. NOTES.md has the finer rules.

## How it works
A state is a place in the command line: a command, the number of its arguments so far, and whether options have ended. States that offer the same words, and lead to equivalent states, are merged. The options that were given, and the value that one is waiting for, are kept beside the state, so adding options adds no states. The script is those tables and a fixed driver. A program with 15,000 subcommands compiles in about 0.3 s, and its 15,302 states merge into 2,302.

## What's proved
These hold for the direct answers, on every call that returns:
- After a `--` that isn't an option's value, only an argument's own choices and paths are suggested.
- An option that's given by its name waits for its value, if the tables say that it needs one. The word that follows changes nothing else, so it's never a subcommand. Values after a cluster such as `-vf` are only tested.
- No option that was read is forgotten, and an option's name isn't suggested if the tables say that one of those hides it. Applying an exclusive group makes each member hide the others. Recognizing the options in a word, carrying them and their groups down to subcommands, and hiding forms such as `--style=wide` are only tested.
- Each state is merged into one with the same options, subcommands and value, whose words lead to the corresponding states.

The function that quotes each cell of the script's tables is proved to give one literal word with exactly the original text, by a model of the shell's single quotes.

## What's only tested
- That everything which should be suggested is. The answers are compared with a model that reads the description directly.
- That no two equivalent states are left, and that bad descriptions are refused.
- All of the script's bash code. Its answers are compared with the direct ones on 12,000 random requests. Hostile names, descriptions, choices and file names are completed in an interactive bash, which checks that they arrive unchanged and that nothing runs.
