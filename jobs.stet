// What a caller wants done.

pub data Job {
  operands: List<Operand>,
  // The job is refused unless one invocation can do all of it.
  is_indivisible: Bool = false,
}

pub data Operand { text: Text }

pub fn Operand.path(path: Str) -> Operand { Operand { text: path } }
