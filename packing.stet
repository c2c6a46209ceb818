// Fills one invocation with as many operands as it has room for.

import ./invocations { Invocation, Span }
import ./jobs { Job }
import ./limits { Limit }
import ./tools { Tool }

// Returns the longest invocation that starts at operand `from`, or none if that one doesn't fit.
pub fn fill_command_line(tool: Tool, job: Job, limit: Limit, from: Size) -> Invocation? {
  claim if result is some(filled) {
    from == filled.operands.from < filled.operands.to <= job.operands.size
  }

  claim if result is some(filled) { limit.allows(filled.arguments) }

  var arguments = copy tool.command, to = from
  var room = try limit.room_after(limit.max_length, arguments)
  while to < job.operands.size {
    words = [job.operands[to].text]
    room = limit.room_after(room, words) else break
    arguments.extend(words)
    to += 1
  }

  if to == from { return none }
  Invocation { arguments, operands: Span { from, to } }
}
