// What a caller wants done.

import ./settings { Setting }

pub data Job {
  // Each of `operands` has these, apart from the options that it sets itself. Fixed operands only
  // take those of a whole invocation, and may set any other option themselves.
  settings: List<Setting> = [],
  // Fixed operands that go before the others in every invocation, such as chmod's mode.
  leading: List<Operand> = [],
  operands: List<Operand>,
  // Fixed operands that end every invocation, such as cp's destination.
  trailing: List<Operand> = [],
  // The job is refused unless one invocation can do all of it.
  is_indivisible: Bool = false,
  // Lets what's too long for a command line go in argument files or lists, if the tool reads them.
  // With "build/link", they're named "build/link.1.args", "build/link.2.list" and so on. The job is
  // refused if an operand has such a name.
  file_stem: Text? = none,
}

pub data Operand { word: Word, settings: List<Setting> = [] }

pub type Word =
  // A file's name, which may be given the tool's `path_prefix`.
  | path(Text)
  // Anything else, such as a pattern, a URL or "-" for standard input. It's never changed.
  | literal(Text)

pub fn Operand.path(path: Str, take settings: List<Setting> = []) -> Operand {
  Operand { word: :path(path), settings }
}

pub fn Operand.literal(text: Str, take settings: List<Setting> = []) -> Operand {
  Operand { word: :literal(text), settings }
}

internal fn Word.contents(self) -> Str {
  match self {
    :path(text) | :literal(text) => text
  }
}
