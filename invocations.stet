// What a plan is made of.

import ./quoting

// The operands `job.operands[from..to]`.
pub data Span { from: Size, to: Size }

pub data Invocation {
  // The program comes first.
  arguments: List<Text>,
  operands: Span,
}

// The arguments as one string for CreateProcess, quoted for a program that splits it as Microsoft's
// C runtime does. It isn't safe for cmd.exe, or for a .bat or .cmd file.
pub fn Invocation.windows_command_line(self) -> Text { quoting.windows_command_line(@arguments) }

// Each of the first `count` operands is in exactly one invocation, in order, and none is empty.
pub spec fn cover(planned: [Invocation], count: Int) -> Bool {
  if planned.is_empty() { return count == 0 }
  planned[0].operands.from == 0
    and planned[planned.size - 1].operands.to == count
    and (every invocation in planned { invocation.operands.from < invocation.operands.to })
    and (every at in 1..planned.size { planned[at].operands.from == planned[at - 1].operands.to })
}
