// Proves that an invocation never gets shorter by taking another operand. So the first operand that
// doesn't fit shows that no later one would.

part of layouts

spec fn is_no_longer(limit: Limit, short: [[u8]], long: [[u8]]) -> Bool {
  limit.total(short) <= limit.total(long)
    and if limit.allows_each(long) { limit.allows_each(short) }
}

proof fn suffix_is_no_longer(limit: Limit, head: [[u8]], suffix: [[u8]]) {
  claim is_no_longer(limit, suffix, head + suffix)
}

// Changing an option by way of another setting writes all that changing it directly would.
proof fn detour_is_no_shorter(
  tool: Tool,
  limit: Limit,
  index: Int,
  start: Values,
  middle: Values,
  end: Values,
) {
  require 0 <= index < tool.options.size

  spec option = tool.options[index]
  spec direct = arguments_of(tool, transitions.change(option, index, start, end))
  spec first = arguments_of(tool, transitions.change(option, index, start, middle))
  spec second = arguments_of(tool, transitions.change(option, index, middle, end))

  claim is_no_longer(limit, direct, first + second)

  reset = Piece.reset(index).arguments(tool)
  suffix_is_no_longer(limit, first, second)
  if start == end {
    suffix_is_no_longer(limit, first + second, [])
  } else if option.takes is :list and start != middle and middle != end {
    all = spellings.switches(option, end)
    if start.is_prefix_of(end) {
      prove end == start + end[start.size..]
      prove direct == spellings.switches(option, end[start.size..])
      prove all == spellings.switches(option, start) + direct
      suffix_is_no_longer(limit, reset + spellings.switches(option, start), direct)
    } else {
      prove direct == reset + all
    }

    if not middle.is_prefix_of(end) {
      prove second == reset + all
    } else if start.is_prefix_of(middle) {
      prove end[start.size..] == middle[start.size..] + end[middle.size..]
      prove first + second == direct
    } else {
      prove end == middle + end[middle.size..]
      prove first + second == reset + all
    }
  } else {
    prove first + second == direct or second == direct
  }
}

// All that the closing after one operand has is in the next one's step, or in its closing.
proof fn closing_remains(layout: Layout, limit: Limit, at: Int, count: Int) {
  require 0 <= count <= layout.tool.options.size
  require layout.asks_for_last_options(at - 1) == layout.asks_for_last_options(at)

  spec tool = layout.tool
  spec step = arguments_of(
    tool,
    transitions.changes(tool, layout.asked_sticky(at - 1), layout.asked_sticky(at), count),
  )

  claim is_no_longer(limit, layout.closing_for(at - 1, count), step + layout.closing_for(at, count))

  decreases count

  if count > 0 {
    last = count - 1
    option = tool.options[last]
    closing_remains(layout, limit, at, last)
    option_remains(layout, limit, at, last)
    closing_grows(layout, limit, at - 1, last)
    closing_grows(layout, limit, at, last)
    earlier = arguments_of(
      tool,
      transitions.changes(tool, layout.asked_sticky(at - 1), layout.asked_sticky(at), last),
    )
    changed = arguments_of(
      tool,
      transitions.change(
        option,
        last,
        layout.asked_sticky(at - 1)[last],
        layout.asked_sticky(at)[last],
      ),
    )
    allows_both(limit, earlier, changed)
    allows_both(limit, earlier, layout.closing_for(at, last))
    allows_both(limit, changed, layout.closing_of(at, last))
  }
}

// What the closing after operand `at` has for the first `count` options.
spec fn Layout.closing_for(self, at: Int, count: Int) -> [[u8]] {
  require count <= @tool.options.size

  arguments_of(@tool, transitions.changes(@tool, @asked_closed(at), @defaults(), count))
    + arguments_of(@tool, transitions.changes(@tool, @asked_left(at), @first_trailing(), count))
}

// The same for one option.
spec fn Layout.closing_of(self, at: Int, index: Int) -> [[u8]] {
  require 0 <= index < @tool.options.size

  option = @tool.options[index]
  arguments_of(@tool, transitions.change(option, index, @asked_closed(at)[index], []))
    + arguments_of(
      @tool,
      transitions.change(option, index, @asked_left(at)[index], @first_trailing()[index]),
    )
}

proof fn closing_grows(layout: Layout, limit: Limit, at: Int, index: Int) {
  require 0 <= index < layout.tool.options.size

  spec earlier = layout.closing_for(at, index)
  spec own = layout.closing_of(at, index)
  spec all = layout.closing_for(at, index + 1)

  claim limit.total(all) == limit.total(earlier) + limit.total(own)
  claim limit.allows_each(all) == (limit.allows_each(earlier) and limit.allows_each(own))

  tool = layout.tool
  option = tool.options[index]
  resets =
    arguments_of(tool, transitions.changes(tool, layout.asked_closed(at), layout.defaults(), index))
  switches = arguments_of(
    tool,
    transitions.changes(tool, layout.asked_left(at), layout.first_trailing(), index),
  )
  reset = arguments_of(tool, transitions.change(option, index, layout.asked_closed(at)[index], []))
  switch = arguments_of(
    tool,
    transitions.change(option, index, layout.asked_left(at)[index], layout.first_trailing()[index]),
  )
  prove all == (resets + reset) + (switches + switch)
  allows_both(limit, resets + reset, switches + switch)
  allows_both(limit, resets, reset)
  allows_both(limit, switches, switch)
  allows_both(limit, resets, switches)
  allows_both(limit, reset, switch)
}

proof fn option_remains(layout: Layout, limit: Limit, at: Int, index: Int) {
  require 0 <= index < layout.tool.options.size
  require layout.asks_for_last_options(at - 1) == layout.asks_for_last_options(at)

  spec tool = layout.tool
  spec option = tool.options[index]
  spec before = layout.asked_sticky(at - 1)[index]
  spec after = layout.asked_sticky(at)[index]
  spec changed = arguments_of(tool, transitions.change(option, index, before, after))

  claim is_no_longer(
    limit,
    layout.closing_of(at - 1, index),
    changed + layout.closing_of(at, index),
  )

  next = layout.first_trailing()[index]
  if layout.is_carried_over(at, option) {
    prove layout.closing_of(at - 1, index)
      == arguments_of(tool, transitions.change(option, index, before, next))
    prove layout.closing_of(at, index)
      == arguments_of(tool, transitions.change(option, index, after, next))
    detour_is_no_shorter(tool, limit, index, before, after, next)
  } else {
    reset =
      arguments_of(tool, transitions.change(option, index, layout.asked_closed(at - 1)[index], []))
    later_reset =
      arguments_of(tool, transitions.change(option, index, layout.asked_closed(at)[index], []))
    switch = arguments_of(tool, transitions.change(option, index, [], next))
    prove layout.closing_of(at - 1, index) == reset + switch
    prove changed + layout.closing_of(at, index) == (changed + later_reset) + switch
    detour_is_no_shorter(tool, limit, index, before, after, [])
    suffix_is_no_longer(limit, changed + later_reset, [])
    prove is_no_longer(limit, reset, changed + later_reset)
    allows_both(limit, reset, switch)
    allows_both(limit, changed + later_reset, switch)
  }
}

proof fn one_fewer_fits(layout: Layout, limit: Limit, from: Int, to: Int) {
  require 0 <= from < to < layout.operand_count(), layout.fits(limit, from, to + 1)
  claim layout.fits(limit, from, to)

  tool = layout.tool
  count = tool.options.size
  head = tool.command + arguments_of(
    tool,
    layout.opening_pieces(from, is_marked: true) + layout.steps_pieces(from, from, to),
  )
  sticky =
    arguments_of(tool, all_changes(tool, layout.asked_sticky(to - 1), layout.asked_sticky(to)))
  step = arguments_of(tool, layout.step_pieces(from, to))
  prove step == sticky + step[sticky.size..]
  prove limit.total(step[sticky.size..]) >= 0
  allows_both(limit, sticky, step[sticky.size..])
  prove layout.can_join(from, to)
  closing_remains(layout, limit, to, count)
  allows_both(limit, sticky, layout.closing_for(to, count))
  tail_by_parts(layout, limit, from, to)
  tail_by_parts(layout, limit, from, to + 1)
  tail = arguments_of(tool, layout.tail_pieces(from, to))
  next_tail = arguments_of(tool, layout.tail_pieces(from, to + 1))
  prove layout.command_line(from, to) == head + tail
  prove layout.command_line(from, to + 1) == head + step + next_tail
  allows_both(limit, head, tail)
  allows_both(limit, head + step, next_tail)
  allows_both(limit, head, step)
}

// The order of what follows the last operand makes no difference to the limit.
proof fn tail_by_parts(layout: Layout, limit: Limit, from: Int, to: Int) {
  spec tool = layout.tool
  spec tail = arguments_of(tool, layout.tail_pieces(from, to))
  spec closing = layout.closing_for(to - 1, tool.options.size)
  spec last_options = arguments_of(tool, layout.settings_pieces(:after_operands, from))
  spec ending = arguments_of(tool, layout.ending_pieces())

  claim limit.total(tail) == limit.total(closing) + limit.total(last_options) + limit.total(ending)
  claim limit.allows_each(tail)
    == (limit.allows_each(closing)
      and limit.allows_each(last_options)
      and limit.allows_each(ending))

  resets = arguments_of(tool, layout.reset_pieces(to - 1))
  switches = arguments_of(tool, layout.closing_switch_pieces(to - 1))
  prove tail == resets + last_options + switches + ending
}

pub proof fn no_more_fit(layout: Layout, limit: Limit, from: Int, to: Int) {
  require 0 <= from < to <= layout.operand_count(), not layout.fits(limit, from, to)
  claim every end in to..=layout.operand_count() { not layout.fits(limit, from, end) }
  decreases layout.operand_count() - to

  if to < layout.operand_count() {
    if layout.fits(limit, from, to + 1) { one_fewer_fits(layout, limit, from, to) }
    no_more_fit(layout, limit, from, to + 1)
  }
}

// What it takes for operand `to` to fit after those in `from..to`, part by part.
pub proof fn fits_by_parts(layout: Layout, limit: Limit, from: Int, to: Int) {
  require 0 <= from <= to < layout.operand_count()

  spec tool = layout.tool
  spec head = tool.command + arguments_of(
    tool,
    layout.opening_pieces(from, is_marked: true) + layout.steps_pieces(from, from, to),
  )
  spec step = arguments_of(tool, layout.step_pieces(from, to))
  spec resets = arguments_of(tool, layout.reset_pieces(to))
  spec last_options = arguments_of(tool, layout.settings_pieces(:after_operands, from))
  spec switches = arguments_of(tool, layout.closing_switch_pieces(to))
  spec ending = arguments_of(tool, layout.ending_pieces())

  claim limit.total(step) >= 0
    and limit.total(resets) >= 0
    and limit.total(last_options) >= 0
    and limit.total(switches) >= 0
    and limit.total(ending) >= 0
  claim if layout.fits(limit, from, to + 1) {
    layout.can_join(from, to)
      and limit.total(head)
          + limit.total(step)
          + limit.total(resets)
          + limit.total(last_options)
          + limit.total(switches)
          + limit.total(ending)
        <= limit.max_length
      and limit.allows_each(head)
      and limit.allows_each(step)
      and limit.allows_each(resets)
      and limit.allows_each(last_options)
      and limit.allows_each(switches)
      and limit.allows_each(ending)
  }

  tail = arguments_of(tool, layout.tail_pieces(from, to + 1))
  prove layout.command_line(from, to + 1) == head + step + tail
  tail_by_parts(layout, limit, from, to + 1)
  allows_both(limit, resets, switches)
  allows_both(limit, head + step, tail)
  allows_both(limit, head, step)
}

proof fn allows_both(limit: Limit, first: [[u8]], second: [[u8]]) {
  claim limit.total(first + second) == limit.total(first) + limit.total(second)
  claim limit.allows_each(first + second)
    == (limit.allows_each(first) and limit.allows_each(second))
}
