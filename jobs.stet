// What a caller wants done.

pub data Job {
  operands: List<Operand>,
  // The job is refused unless one invocation can do all of it.
  is_indivisible: Bool = false,
}

pub data Operand { word: Word }

pub type Word =
  // A file's name, which may be given the tool's `path_prefix`.
  | path(Text)
  // Anything else, such as a pattern, a URL or "-" for standard input. It's never changed.
  | literal(Text)

pub fn Operand.path(path: Str) -> Operand { Operand { word: :path(path) } }

pub fn Operand.literal(text: Str) -> Operand { Operand { word: :literal(text) } }

internal fn Word.contents(self) -> Str {
  match self {
    :path(text) | :literal(text) => text
  }
}
