// A command line that's filled an operand at a time, and is always within its limit.
//
// Its methods run for each operand or each invocation, and are inline to save those calls.

import ./invocations { Span }
import ./layouts { Closing, Layout }
import ./limits { Limit }
import ./pieces { arguments_of }
import ./refusals { Obstacle }

pub type CommandLine {
  pub readonly layout: read Layout,
  pub readonly limit: read Limit,
  pub readonly operands: Span,
  // The command, the opening, and the step for each of the operands.
  pub readonly arguments: List<Text>,
  // What would follow if there were no more operands.
  closing: Closing = Closing {},
  last_options: List<Text>,
  // What the limit leaves for more steps and the closing.
  room: Int,
} where operands.from <= operands.to
  claim @operands.to <= @layout.operand_count() and @layout.can_share(@operands.from, @operands.to)
  claim @last_options
    == arguments_of(@layout.tool, @layout.settings_pieces(:after_operands, @operands.from))
  claim if @operands.to > @operands.from {
    @closing.resets == arguments_of(@layout.tool, @layout.reset_pieces(@operands.to - 1))
      and @closing.switches
        == arguments_of(@layout.tool, @layout.closing_switch_pieces(@operands.to - 1))
  }
  claim @limit.total(@arguments)
      + @limit.total(@last_options)
      + @limit.total(@layout.ending())
      + @room
    == @limit.max_length
  claim @limit.total(@closing.resets) + @limit.total(@closing.switches) <= @room
  claim @limit.allows_each(@arguments)
    and @limit.allows_each(@closing.resets)
    and @limit.allows_each(@last_options)
    and @limit.allows_each(@closing.switches)
    and @limit.allows_each(@layout.ending())

// A line with no operands yet, whose first will be `from`. Returns none if that's already too long.
pub inline fn CommandLine.start(
  layout: Layout,
  limit: Limit,
  from: Size,
  is_marked: Bool,
) -> CommandLine? {
  require from < layout.operand_count()

  arguments = layout.tool.command + layout.opening(from, is_marked)
  last_options = layout.last_options(from)
  var room = try limit.room_after(limit.max_length, arguments)
  room = try limit.room_after(room, last_options)
  room = try limit.room_after(room, layout.ending())
  CommandLine { layout, limit, operands: Span { from, to: from }, arguments, last_options, room }
}

// Whether it has reached the end of the job's operands.
pub fn CommandLine.is_complete(self) -> Bool { @operands.to >= @layout.operand_count() }

// Whether `step` would fit, if the line needed no closing.
pub fn CommandLine.has_room_for(self, step: [Text]) -> Bool {
  @limit.room_after(@room, step) is not none
}

// Adds the next operand by writing `step`. If that would leave no room to close the line, it fails
// and changes nothing.
internal inline fn CommandLine.add(edit self, take step: List<Text>) fails Obstacle {
  require not @is_complete()
  proved require @layout.can_join(@operands.from, @operands.to)

  closing = @layout.closing(@operands.to)
  room = @limit.room_after(@room, step) else fail Obstacle.length
  if not can_close(@limit, room, closing) { fail Obstacle.length }
  @room = room
  @closing = closing
  @arguments.append(step)
  @operands.to += 1
}

fn can_close(limit: Limit, room: Int, closing: Closing) -> Bool {
  limit.room_after(room, closing.resets) is some(left)
    and (closing.switches.is_empty() or limit.room_after(left, closing.switches) is not none)
}

// Returns the arguments, with all that follows the last operand.
pub inline fn CommandLine.finish(take self) -> List<Text> {
  claim (old self).limit.allows(result)
  claim if (old @operands).to > (old @operands).from {
    result
      == old @arguments + arguments_of(
        (old self).layout.tool,
        (old self).layout.tail_pieces((old @operands).from, (old @operands).to),
      )
  }

  CommandLine { layout, arguments, closing, last_options, .. } = take self
  var all = arguments
  all.append(closing.resets)
  all.append(last_options)
  all.append(closing.switches)
  all.extend(layout.ending())
  all
}
