// Ties the sets of names that validation keeps to the description's scopes.
part of validate

spec fn has_inherited_names(names: Set<Text>, scope: Scope) -> Bool {
  every option in scope.options {
    if option.is_inherited {
      every name in option.names { names.has(name) }
    }
  }
}

// Whether each name reads as an option's, and is neither inherited nor an earlier option's.
spec fn are_new(options: [Option], inherited: Set<Text>) -> Bool {
  every at, option in options {
    every name in option.names {
      reads_as_option(name.bytes)
        and not inherited.has(name)
        and every earlier in options[..at] { not earlier.names.has(name) }
    }
  }
}

proof fn new_names_are_clear(command: Command, inherited: Set<Text>, outer: Scope) {
  require has_clear_names(outer),
    has_inherited_names(inherited, outer),
    are_new(command.options, inherited)
  claim has_clear_names(scope_of(command, outer))
}
