// Compiles a description of nested commands and their options into a bash completion script.

pub module

import ./engine/description
import ./engine/validate

pub type Command = description.Command
pub type Option = description.Option
pub type Takes = description.Takes
pub type Value = description.Value
pub type Choice = description.Choice
pub type Paths = description.Paths
pub type Problem = validate.Problem
pub type Fault = validate.Fault

// A value for which there's nothing to suggest, such as a message or a number.
pub fn anything() -> Value { Value {} }

pub fn one_of(words: [Str]) -> Value { Value { choices: words.map(word => Choice { word }) } }

// A file whose name has one of the endings, such as ".toml". With no endings, it's any file.
pub fn file(endings: [Str] = []) -> Value {
  Value { paths: :files(endings.map(ending => copy ending)) }
}

pub fn folder() -> Value { Value { paths: :folders } }
