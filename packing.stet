// Fills one invocation with as many operands as it has room for.

import ./invocations { Invocation, Span }
import ./layouts { Layout }
import ./limits { Limit }

// Returns the longest invocation that starts at operand `from`, or none if that one doesn't fit.
pub fn fill_command_line(layout: Layout, limit: Limit, from: Size) -> Invocation? {
  claim if result is some(filled) {
    from == filled.operands.from < filled.operands.to <= layout.operand_count()
  }

  claim if result is some(filled) { limit.allows(filled.arguments) }

  var arguments = layout.tool.command + layout.opening(), to = from
  var room = try limit.room_after(limit.max_length, arguments)
  while to < layout.operand_count() {
    words = layout.step(to)
    room = limit.room_after(room, words) else break
    arguments.append(words)
    to += 1
  }

  if to == from { return none }
  Invocation { arguments, operands: Span { from, to } }
}
