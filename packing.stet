// Fills one invocation with as many operands as it has room for.

import ./invocations { Invocation, Span }
import ./layouts { Layout }
import ./limits { Limit }
import ./refusals { Obstacle }

// The obstacle is what kept the next operand out. It's none if there are no more.
pub data Filled { invocation: Invocation, obstacle: Obstacle? }

// The invocation starts at operand `from`, covers at least that one, and is within the limit.
pub spec fn Filled.is_sound(self, layout: Layout, limit: Limit, from: Int) -> Bool {
  span = @invocation.operands
  from == span.from < span.to <= layout.operand_count()
    and (@obstacle is none) == (span.to == layout.operand_count())
    and limit.allows(@invocation.arguments)
}

// Returns the longest invocation that starts at operand `from`, or none if that one doesn't fit.
pub fn fill_command_line(layout: Layout, limit: Limit, from: Size) -> Filled? {
  require from < layout.operand_count()
  claim if result is some(filled) { filled.is_sound(layout, limit, from) }

  var arguments = layout.tool.command + layout.opening(from)
  ending = layout.ending(from)
  var room = try limit.room_after(try limit.room_after(limit.max_length, arguments), ending)
  var to = from, closing = List<Text>(), obstacle: Obstacle? = none
  while to < layout.operand_count() {
    invariant limit.total(arguments) + limit.total(ending) + room == limit.max_length
    invariant limit.total(closing) <= room
      and limit.allows_each(arguments)
      and limit.allows_each(closing)

    step = layout.step(from, to) catch blocked {
      obstacle = blocked
      break
    }

    next_closing = layout.closing(to)
    if limit.room_after(room, step) is some(left)
        and limit.room_after(left, next_closing) is not none {
      room = left
    } else {
      obstacle = :length
      break
    }

    arguments.append(step)
    closing = next_closing
    to += 1
  }

  if to == from { return none }
  arguments.append(closing + ending)
  Filled { invocation: Invocation { arguments, operands: Span { from, to } }, obstacle }
}
