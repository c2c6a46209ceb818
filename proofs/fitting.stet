// Proves that an invocation never gets shorter by taking another operand. So the first operand that
// doesn't fit shows that no later one would.

part of layouts

spec fn is_no_longer(limit: Limit, short: [[u8]], long: [[u8]]) -> Bool {
  limit.total(short) <= limit.total(long)
    and if limit.allows_each(long) { limit.allows_each(short) }
}

// Each reset in the closing after one operand is in the next one's step, or in its closing.
proof fn resets_remain(layout: Layout, limit: Limit, at: Int, count: Int) {
  require 0 <= count <= layout.tool.options.size

  spec tool = layout.tool
  spec closing = transitions.changes(tool, layout.asked_closed(at - 1), layout.defaults(), count)
  spec step = transitions.changes(tool, layout.asked_sticky(at - 1), layout.asked_sticky(at), count)
  spec next_closing = transitions.changes(tool, layout.asked_closed(at), layout.defaults(), count)

  claim is_no_longer(
    limit,
    arguments_of(tool, closing),
    arguments_of(tool, step) + arguments_of(tool, next_closing),
  )

  decreases count

  if count > 0 {
    last = count - 1
    option = tool.options[last]
    resets_remain(layout, limit, at, last)
    closed =
      arguments_of(tool, transitions.change(option, last, layout.asked_closed(at - 1)[last], []))
    changed = arguments_of(
      tool,
      transitions.change(
        option,
        last,
        layout.asked_sticky(at - 1)[last],
        layout.asked_sticky(at)[last],
      ),
    )
    closed_later =
      arguments_of(tool, transitions.change(option, last, layout.asked_closed(at)[last], []))
    prove closed.is_empty() or closed == changed or closed == closed_later
    prove limit.total(changed) >= 0 and limit.total(closed_later) >= 0
  }
}

proof fn shorter_is_allowed(limit: Limit, head: [[u8]], short: [[u8]], long: [[u8]], tail: [[u8]]) {
  require is_no_longer(limit, short, long), limit.allows(head + long + tail)
  claim limit.allows(head + short + tail)
}

proof fn one_fewer_fits(layout: Layout, limit: Limit, from: Int, to: Int) {
  require 0 <= from < to < layout.operand_count(), layout.fits(limit, from, to + 1)
  claim layout.fits(limit, from, to)

  tool = layout.tool
  head = tool.command
    + arguments_of(tool, layout.opening_pieces(from) + layout.steps_pieces(from, from, to))
  sticky =
    arguments_of(tool, all_changes(tool, layout.asked_sticky(to - 1), layout.asked_sticky(to)))
  step = arguments_of(tool, layout.step_pieces(from, to))
  closing = arguments_of(tool, layout.closing_pieces(to - 1))
  next_closing = arguments_of(tool, layout.closing_pieces(to))
  ending = arguments_of(tool, layout.ending_pieces(from))
  prove layout.command_line(from, to) == head + closing + ending
  prove layout.command_line(from, to + 1) == head + (step + next_closing) + ending
  prove step == sticky + step[sticky.size..]
  prove limit.total(step[sticky.size..]) >= 0
  prove is_no_longer(limit, sticky, step)
  resets_remain(layout, limit, to, tool.options.size)
  prove is_no_longer(limit, closing, step + next_closing)
  shorter_is_allowed(limit, head, closing, step + next_closing, ending)
}

pub proof fn no_more_fit(layout: Layout, limit: Limit, from: Int, to: Int) {
  require 0 <= from < to <= layout.operand_count(), not layout.fits(limit, from, to)
  claim every end in to..=layout.operand_count() { not layout.fits(limit, from, end) }
  decreases layout.operand_count() - to

  if to < layout.operand_count() {
    if layout.fits(limit, from, to + 1) { one_fewer_fits(layout, limit, from, to) }
    no_more_fit(layout, limit, from, to + 1)
  }
}

// What it takes for operand `to` to fit after those in `from..to`, part by part.
pub proof fn fits_by_parts(layout: Layout, limit: Limit, from: Int, to: Int) {
  require 0 <= from <= to < layout.operand_count()

  spec tool = layout.tool
  spec head = tool.command
    + arguments_of(tool, layout.opening_pieces(from) + layout.steps_pieces(from, from, to))
  spec step = arguments_of(tool, layout.step_pieces(from, to))
  spec closing = arguments_of(tool, layout.closing_pieces(to))
  spec ending = arguments_of(tool, layout.ending_pieces(from))

  claim limit.total(step) >= 0 and limit.total(closing) >= 0 and limit.total(ending) >= 0
  claim if layout.fits(limit, from, to + 1) {
    layout.can_join(from, to)
      and limit.total(head) + limit.total(step) + limit.total(closing) + limit.total(ending)
        <= limit.max_length
      and limit.allows_each(head)
      and limit.allows_each(step)
      and limit.allows_each(closing)
      and limit.allows_each(ending)
  }

  prove layout.command_line(from, to + 1) == head + step + closing + ending
  allows_both(limit, head + step + closing, ending)
  allows_both(limit, head + step, closing)
  allows_both(limit, head, step)
}

proof fn allows_both(limit: Limit, first: [[u8]], second: [[u8]]) {
  claim limit.total(first + second) == limit.total(first) + limit.total(second)
  claim limit.allows_each(first + second)
    == (limit.allows_each(first) and limit.allows_each(second))
}
