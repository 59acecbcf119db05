# Notes

## Open questions
- **Which shell?** SPEC.md says "a shell". The script is for bash, the one shell that it could be tested in. The tables don't depend on it.
- **Is the set of options typed so far a part of the state?** If it were, a command with 40 options would have 2^40 states. So a state is a place in the command line, and the options that were typed, and the value that one of them waits for, are kept beside it.
- **What follows a word that the description doesn't allow?** Nothing is suggested. An unknown option may take a value, or be an abbreviation of one that excludes others, so any guess could break a rule below.

## Rules that must always hold
1. An option is never suggested after one that excludes it.
2. An option is never suggested after `--`, the marker that ends options.
3. A word that is an option's value is never treated as a subcommand.
4. A description or a candidate value never runs as shell code: not when the script is loaded, not on Tab, and not when the completed line is entered.
5. Merging states never changes an answer.
6. The script suggests what the package's direct answer says, so an author's tests tell the truth.
