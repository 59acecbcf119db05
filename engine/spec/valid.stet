// Says when each word of a line has only one meaning.
import ../description { Command }
import ./meaning { Scope, has_name, is_called, scope_of }

// Whether the command and all those below it have names that can't be taken for anything else.
pub spec fn is_valid(command: Command, outer: Scope) -> Bool {
  scope = scope_of(command, outer)
  not has_dashed_name(command)
    and has_clear_names(scope)
    and are_distinct(command.subcommands)
    and every subcommand in command.subcommands { is_valid(subcommand, scope) }
}

pub spec fn has_dashed_name(command: Command) -> Bool {
  command.name.bytes.first() == '-' or any alias in command.aliases { alias.bytes.first() == '-' }
}

pub spec fn are_distinct(commands: [Command]) -> Bool {
  every at, command in commands {
    every earlier in commands[..at] {
      every word: Text {
        not (has_name(command, word.bytes) and has_name(earlier, word.bytes))
      }
    }
  }
}

// Whether each name of an option reads as one, and belongs to no other that the command accepts.
pub spec fn has_clear_names(scope: Scope) -> Bool {
  every option, declared in scope.options {
    every name in declared.names {
      if is_called(scope, option, name.bytes) {
        reads_as_option(name.bytes)
          and every other in 0..option { not is_called(scope, other, name.bytes) }
      }
    }
  }
}

pub spec fn reads_as_option(name: [u8]) -> Bool {
  name.size > 1 and name[0] == '-' and name != "--" and not name.has('=')
}
