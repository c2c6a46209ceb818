// Proves that the tool reads a layout's outline as the job asked.

part of layouts

pub proof fn read_join(tool: Tool, reading: Reading, first: [Piece], second: [Piece]) {
  claim reading.after_all(tool, first + second)
    == reading.after_all(tool, first).after_all(tool, second)
  decreases second.size

  if not second.is_empty() { read_join(tool, reading, first, second[..second.size - 1]) }
}

proof fn read_one(tool: Tool, reading: Reading, piece: Piece) {
  claim reading.after_all(tool, [piece]) == reading.after(tool, piece)
}

proof fn read_change(tool: Tool, reading: Reading, index: Int, before: Values, after: Values) {
  require reading.in_force.size == tool.options.size, 0 <= index < tool.options.size
  require reading.in_force[index] == before, before != after, not reading.options_ended
  require can_change(tool.options[index], before, after)
  claim reading.after_all(tool, transitions.change(tool.options[index], index, before, after))
    == Reading { ..reading, in_force: reading.in_force.with_item_at(index, after) }

  read_join(tool, reading, [:reset(index)], [:switches(index, after)])
  read_one(tool, reading, :reset(index))
  read_one(tool, reading.after(tool, :reset(index)), :switches(index, after))
  read_one(tool, reading, :switches(index, after))
  if before.is_prefix_of(after) {
    read_one(tool, reading, :switches(index, after[before.size..]))
  }
}

// Changes set the options that differ, and leave everything else alone.
proof fn read_changes(tool: Tool, reading: Reading, before: [Values], after: [Values], count: Int) {
  require reading.in_force.size == before.size == after.size == tool.options.size
  require 0 <= count <= tool.options.size
  require every index in 0..count {
    if before[index] != after[index] {
      reading.in_force[index] == before[index]
        and can_change(tool.options[index], before[index], after[index])
        and not reading.options_ended
    }
  }

  spec next = reading.after_all(tool, transitions.changes(tool, before, after, count))

  claim next == Reading { ..reading, in_force: next.in_force }
  claim next.in_force.size == tool.options.size and every index, values in next.in_force {
    values
      == if index < count and before[index] != after[index] {
        after[index]
      } else {
        reading.in_force[index]
      }
  }

  if count > 0 {
    last = count - 1
    earlier = transitions.changes(tool, before, after, last)
    read_changes(tool, reading, before, after, last)
    read_join(
      tool,
      reading,
      earlier,
      transitions.change(tool.options[last], last, before[last], after[last]),
    )
    if before[last] != after[last] {
      read_change(tool, reading.after_all(tool, earlier), last, before[last], after[last])
    }
  }
}

// What's in force between operands is what fixed operand `at` leaves.
spec fn is_left_by(tool: Tool, in_force: [Values], given: [Operand], at: Int) -> Bool {
  in_force.size == tool.options.size and every index, option in tool.options {
    option.scope is :invocation | :after_operands
      or in_force[index] == fixed_operands.sticky_at(tool, given, at)[index]
  }
}

spec fn has_same_whole_settings(tool: Tool, one: [Values], other: [Values]) -> Bool {
  one.size == other.size == tool.options.size and every index, option in tool.options {
    if option.scope is :invocation | :after_operands { one[index] == other[index] }
  }
}

// The fixed operand whose sticky settings are in force once `count` have been read.
spec fn latest(side: Side, count: Int) -> Int {
  if count == 0 and side is :trailing { 0 } else { count - 1 }
}

proof fn read_fixed_switches(tool: Tool, reading: Reading, given: [Operand], side: Side, at: Int) {
  require 0 <= at < given.size, is_left_by(tool, reading.in_force, given, latest(side, at))
  require at == 0 or fixed_operands.can_follow(tool, given, at)
  require if reading.options_ended {
    tool.has_early_marker() or (side is :trailing and fixed_operands.need_no_switches(tool, given))
  }

  spec next = reading.after_all(tool, fixed_operands.switch_pieces(tool, given, side, at))

  claim next == Reading { ..reading, in_force: next.in_force }
  claim has_same_whole_settings(tool, reading.in_force, next.in_force)
  claim every index, option in tool.options {
    option.scope is :invocation | :after_operands
      or next.in_force[index] == asked_of_fixed(given, at, option)
  }

  count = tool.options.size
  before = fixed_operands.sticky_at(tool, given, at - 1)
  after = fixed_operands.sticky_at(tool, given, at)
  own = fixed_operands.next_operand_at(tool, given, at)
  if at > 0 or side is :leading {
    read_changes(tool, reading, before, after, count)
    read_changes(
      tool,
      reading.after_all(tool, all_changes(tool, before, after)),
      transitions.defaults(tool),
      own,
      count,
    )
    read_join(
      tool,
      reading,
      all_changes(tool, before, after),
      all_changes(tool, transitions.defaults(tool), own),
    )
  } else {
    read_changes(tool, reading, transitions.defaults(tool), own, count)
  }
}

proof fn read_fixed(
  tool: Tool,
  reading: Reading,
  fixed: FixedOperands,
  given: [Operand],
  side: Side,
  count: Int,
) {
  require fixed.stand_for(tool, given),
    fixed.are_written(tool, given, side),
    0 <= count <= given.size
  require is_left_by(tool, reading.in_force, given, latest(side, 0))
  require given.is_empty() or if tool.has_early_marker() { reading.options_ended }
  require if reading.options_ended {
    tool.has_early_marker() or (side is :trailing and fixed_operands.need_no_switches(tool, given))
  }

  spec next =
    reading.after_all(tool, fixed_operands.pieces_of(tool, fixed.spelled, given, side, count))
  spec first = reading.operands.size

  claim next == Reading { ..reading, in_force: next.in_force, operands: next.operands }
  claim has_same_whole_settings(tool, reading.in_force, next.in_force)
  claim is_left_by(tool, next.in_force, given, latest(side, count))
  claim reading.operands.is_prefix_of(next.operands) and next.operands.size == first + count
  claim every at in 0..count { next.operands[first + at].is_fixed(tool, given, at) }

  decreases count

  if count > 0 {
    last = count - 1
    earlier = fixed_operands.pieces_of(tool, fixed.spelled, given, side, last)
    switches = fixed_operands.switch_pieces(tool, given, side, last)
    operand = fixed.spelled[last]
    read_fixed(tool, reading, fixed, given, side, last)
    read_fixed_switches(tool, reading.after_all(tool, earlier), given, side, last)
    read_join(tool, reading, earlier, switches)
    switched = reading.after_all(tool, earlier + switches)
    read_join(tool, reading, earlier + switches, [operand.piece(tool)])
    read_one(tool, switched, operand.piece(tool))
    seen = Seen {
      text: operand.text(tool),
      is_value: operand is :as_value(_),
      in_force: switched.in_force,
    }

    prove operand.passes(tool, given[last].word)
    prove not switched.misreads(tool, operand.piece(tool))
    prove next
      == Reading { ..switched, in_force: next.in_force, operands: switched.operands + [seen] }
    prove seen.is_fixed(tool, given, last)
  }
}

// What's in force between the steps, once the operands in `from..to` have been read.
spec fn Layout.in_force_after(self, from: Int, to: Int) -> [Values] {
  @tool.options.map(option => match option.scope {
    :invocation => asked(@job, from, option)
    :sticky(_) | :bracketed(_) | :one_way => if to > from {
      asked(@job, to - 1, option)
    } else {
      asked_of_fixed(@job.leading, @job.leading.size - 1, option)
    }
    else => []
  })
}

// An invocation with lists doesn't write the marker, so `is_marked` is false for it.
pub spec fn Layout.has_read(self, reading: Reading, from: Int, to: Int, is_marked: Bool) -> Bool {
  require 0 <= from <= to <= @operand_count()

  first = @job.leading.size
  not reading.is_misread
    and reading.options_ended == (is_marked and @is_after_marker(from, to))
    and reading.in_force == @in_force_after(from, to)
    and reading.operands.size == first + to - from
    and readings.are_fixed(@tool, reading.operands[..first], @job.leading)
    and every at in from..to {
      reading.operands[first + at - from].is_operand(@tool, @job, at)
    }
}

proof fn read_leading(layout: Layout, reading: Reading, from: Int) {
  require 0 <= from < layout.operand_count(), reading.operands.is_empty()
  require reading.in_force == layout.asked_in(:invocation, from)
  require if reading.options_ended { layout.tool.has_early_marker() }
  require layout.job.leading.is_empty()
    or if layout.tool.has_early_marker() { reading.options_ended }

  spec tool = layout.tool
  spec next = reading.after_all(tool, layout.leading.pieces(tool, layout.job.leading, :leading))

  claim next
    == Reading { ..reading, in_force: layout.in_force_after(from, from), operands: next.operands }
  claim readings.are_fixed(tool, next.operands, layout.job.leading)

  read_fixed(tool, reading, layout.leading, layout.job.leading, :leading, layout.job.leading.size)
}

pub proof fn read_opening(layout: Layout, from: Int, is_marked: Bool) {
  require 0 <= from < layout.operand_count()
  require is_marked or layout.job.leading.is_empty() or not layout.tool.has_early_marker()

  spec tool = layout.tool

  spec next = readings.start(tool).after_all(tool, layout.opening_pieces(from, is_marked))

  claim layout.has_read(next, from, from, is_marked) and next.lists.is_empty()

  start = readings.start(tool)
  switches = layout.settings_pieces(:invocation, from)
  marker: [Piece] = if is_marked and tool.has_early_marker() { [:marker] } else { [] }
  read_changes(
    tool,
    start,
    layout.defaults(),
    layout.asked_in(:invocation, from),
    tool.options.size,
  )
  read_one(tool, start.after_all(tool, switches), :marker)
  read_join(tool, start, switches, marker)
  read_leading(layout, start.after_all(tool, switches + marker), from)
}

// Operands that share an invocation agree in the options that apply to all of it.
proof fn whole_settings_agree(layout: Layout, from: Int, to: Int) {
  require 0 <= from < to <= layout.operand_count(), layout.can_share(from, to)
  claim every option in layout.tool.options {
    if option.scope is :invocation | :after_operands {
      every at in from..to {
        asked(layout.job, at, option) == asked(layout.job, from, option)
      }
    }
  }

  decreases to - from

  if to > from + 1 { whole_settings_agree(layout, from, to - 1) }
}

// The switches before an operand put its settings in force.
proof fn read_switches(layout: Layout, reading: Reading, from: Int, at: Int) {
  require 0 <= from <= at < layout.operand_count(), layout.can_share(from, at + 1)
  require reading.in_force == layout.in_force_after(from, at)
  require if reading.options_ended { layout.is_after_marker(from, at) }

  spec tool = layout.tool
  spec sticky = all_changes(tool, layout.sticky_before(from, at), layout.asked_sticky(at))
  spec in_force = tool.options.map(option => {
    if option.scope is :after_operands { [] } else { asked(layout.job, at, option) }
  })

  claim reading.after_all(tool, sticky + layout.settings_pieces(:next_operand, at))
    == Reading { ..reading, in_force }

  count = tool.options.size
  whole_settings_agree(layout, from, at + 1)
  prove layout.can_join(from, at)
  read_changes(tool, reading, layout.sticky_before(from, at), layout.asked_sticky(at), count)
  read_changes(
    tool,
    reading.after_all(tool, sticky),
    layout.defaults(),
    layout.asked_in(:next_operand, at),
    count,
  )
  read_join(tool, reading, sticky, layout.settings_pieces(:next_operand, at))
  prove reading.after_all(tool, sticky + layout.settings_pieces(:next_operand, at)).in_force
    == in_force
}

pub proof fn read_step(layout: Layout, reading: Reading, from: Int, at: Int) {
  require 0 <= from <= at < layout.operand_count(), layout.can_share(from, at + 1)
  require layout.has_read(reading, from, at, true)

  spec tool = layout.tool
  spec next = reading.after_all(tool, layout.step_pieces(from, at))

  claim layout.has_read(next, from, at + 1, true) and next.lists == reading.lists

  operand = layout.entries[at].operand
  switches = all_changes(tool, layout.sticky_before(from, at), layout.asked_sticky(at))
    + layout.settings_pieces(:next_operand, at)
  needs_marker = operand is :after_marker(_) and not layout.is_after_marker(from, at)
  marker: [Piece] = if needs_marker { [:marker] } else { [] }
  read_switches(layout, reading, from, at)
  switched = reading.after_all(tool, switches)
  read_join(tool, reading, switches, marker)
  read_one(tool, switched, :marker)
  marked = reading.after_all(tool, switches + marker)
  prove layout.entries[at].stands_for(tool, layout.job.operands[at])
  prove marked == Reading { ..switched, options_ended: layout.is_after_marker(from, at + 1) }
  read_join(tool, reading, switches + marker, [operand.piece(tool)])
  read_one(tool, marked, operand.piece(tool))
  seen = Seen {
    text: operand.text(tool),
    is_value: operand is :as_value(_),
    in_force: marked.in_force,
  }

  prove next == Reading { ..marked, in_force: next.in_force, operands: reading.operands + [seen] }
  prove seen.is_operand(tool, layout.job, at)
  whole_settings_agree(layout, from, at + 1)
  prove next.in_force == layout.in_force_after(from, at + 1)
}

proof fn read_steps(layout: Layout, reading: Reading, from: Int, to: Int) {
  require 0 <= from <= to <= layout.operand_count(), layout.can_share(from, to)
  require layout.has_read(reading, from, from, true)

  spec next = reading.after_all(layout.tool, layout.steps_pieces(from, from, to))

  claim layout.has_read(next, from, to, true) and next.lists == reading.lists

  decreases to - from

  if to > from {
    earlier = layout.steps_pieces(from, from, to - 1)
    read_steps(layout, reading, from, to - 1)
    read_step(layout, reading.after_all(layout.tool, earlier), from, to - 1)
    read_join(layout.tool, reading, earlier, layout.step_pieces(from, to - 1))
  }
}

// Once the marker has been written, the first trailing operand's sticky settings are in force.
proof fn nothing_changes_after_marker(layout: Layout, from: Int, to: Int) {
  require 0 <= from < to <= layout.operand_count(), layout.can_share(from, to)
  require layout.is_after_marker(from, to), not layout.job.trailing.is_empty()
  claim every option in layout.tool.options {
    if option.scope is :sticky(_) | :one_way {
      asked(layout.job, to - 1, option) == asked_of_fixed(layout.job.trailing, 0, option)
    }
  }

  decreases to - from

  if to > from + 1 and layout.is_after_marker(from, to - 1) {
    nothing_changes_after_marker(layout, from, to - 1)
  }
}

// The closing and the last options leave the first trailing operand's sticky settings in force.
proof fn read_closing(layout: Layout, reading: Reading, from: Int, to: Int) {
  require 0 <= from < to <= layout.operand_count(), layout.can_share(from, to)
  require reading.in_force == layout.in_force_after(from, to)
  require if reading.options_ended { layout.is_after_marker(from, to) }

  spec tool = layout.tool
  spec resets = layout.reset_pieces(to - 1)
  spec last_options = layout.settings_pieces(:after_operands, from)
  spec next = reading.after_all(tool, resets + last_options + layout.closing_switch_pieces(to - 1))

  claim next == Reading { ..reading, in_force: next.in_force }
    and next.in_force.size == tool.options.size
  claim every index, option in tool.options {
    match option.scope {
      :invocation | :after_operands => next.in_force[index] == asked(layout.job, from, option)
      :sticky(_) | :one_way if layout.job.trailing.is_empty() => true
      else => next.in_force[index] == layout.first_trailing()[index]
    }
  }

  count = tool.options.size
  prove if reading.options_ended { tool.operands is :after_marker(_) }
  if reading.options_ended and not layout.job.trailing.is_empty() {
    nothing_changes_after_marker(layout, from, to)
  }

  prove layout.job.trailing.is_empty()
    or layout.entries[to - 1].can_be_undone(tool, layout.job, to - 1)
  read_changes(tool, reading, layout.asked_closed(to - 1), layout.defaults(), count)
  read_changes(
    tool,
    reading.after_all(tool, resets),
    layout.defaults(),
    layout.asked_in(:after_operands, from),
    count,
  )
  read_join(tool, reading, resets, last_options)
  read_changes(
    tool,
    reading.after_all(tool, resets + last_options),
    layout.asked_left(to - 1),
    layout.first_trailing(),
    count,
  )
  read_join(tool, reading, resets + last_options, layout.closing_switch_pieces(to - 1))
}

proof fn read_trailing(layout: Layout, reading: Reading) {
  spec tool = layout.tool
  spec given = layout.job.trailing

  require not given.is_empty(), is_left_by(tool, reading.in_force, given, 0)
  require if tool.has_early_marker() { reading.options_ended }
  require if reading.options_ended {
    tool.operands is :after_marker(_)
      and (tool.has_early_marker() or fixed_operands.need_no_switches(tool, given))
  }

  spec next = reading.after_all(tool, layout.ending_pieces())

  claim next == Reading { ..reading, in_force: next.in_force, operands: next.operands }
  claim has_same_whole_settings(tool, reading.in_force, next.in_force)
  claim every index, option in tool.options {
    if option.scope is :bracketed(_) | :next_operand { next.in_force[index].is_empty() }
  }

  claim reading.operands.is_prefix_of(next.operands)
    and readings.are_fixed(tool, next.operands[reading.operands.size..], given)

  all = fixed_operands.pieces_of(tool, layout.trailing.spelled, given, :trailing, given.size)
  read_fixed(tool, reading, layout.trailing, given, :trailing, given.size)
  read_changes(
    tool,
    reading.after_all(tool, all),
    fixed_operands.bracketed_at(tool, given, given.size - 1),
    layout.defaults(),
    tool.options.size,
  )
  read_join(tool, reading, all, fixed_operands.final_pieces(tool, given))
}

pub proof fn read_ending(layout: Layout, reading: Reading, span: Span, is_marked: Bool) {
  require span.from < span.to <= layout.operand_count(), layout.can_share(span.from, span.to)
  require layout.has_read(reading, span.from, span.to, is_marked)
  require is_marked or layout.job.trailing.is_empty() or not layout.tool.has_early_marker()

  spec tool = layout.tool
  spec next = reading.after_all(tool, layout.tail_pieces(span.from, span.to))

  claim next.is_as_asked(tool, layout.job, span) and next.lists == reading.lists

  closing = layout.reset_pieces(span.to - 1)
    + layout.settings_pieces(:after_operands, span.from)
    + layout.closing_switch_pieces(span.to - 1)
  read_closing(layout, reading, span.from, span.to)
  read_join(tool, reading, closing, layout.ending_pieces())
  if layout.job.trailing.is_empty() {
    transitions.no_changes(
      tool,
      fixed_operands.bracketed_at(tool, layout.job.trailing, -1),
      layout.defaults(),
      tool.options.size,
    )
    prove layout.ending_pieces().is_empty()
  } else {
    prove if reading.options_ended { tool.operands is :after_marker(_) }
    read_trailing(layout, reading.after_all(tool, closing))
  }

  whole_settings_agree(layout, span.from, span.to)
}

pub proof fn outline_is_read_as_asked(layout: Layout, span: Span) {
  require span.from < span.to <= layout.operand_count(), layout.can_share(span.from, span.to)

  spec tool = layout.tool
  spec reading = readings.start(tool).after_all(tool, layout.outline(span.from, span.to))

  claim reading.is_as_asked(tool, layout.job, span) and reading.lists.is_empty()

  start = readings.start(tool)
  opening = layout.opening_pieces(span.from, is_marked: true)
  steps = layout.steps_pieces(span.from, span.from, span.to)

  // The opening and the steps leave each operand read, with its settings.
  read_opening(layout, span.from, is_marked: true)
  read_steps(layout, start.after_all(tool, opening), span.from, span.to)

  // The closing and the ending add the last switches and the trailing operands.
  read_ending(layout, start.after_all(tool, opening + steps), span, true)
  read_join(tool, start, opening + steps, layout.tail_pieces(span.from, span.to))
}

pub proof fn steps_join(layout: Layout, from: Int, middle: Int, to: Int) {
  require 0 <= from <= middle <= to <= layout.operand_count()
  claim layout.steps_pieces(from, from, to)
    == layout.steps_pieces(from, from, middle) + layout.steps_pieces(from, middle, to)
  decreases to - middle

  if to > middle { steps_join(layout, from, middle, to - 1) }
}

proof fn count_in_steps(layout: Layout, from: Int, start: Int, end: Int) {
  require 0 <= from <= start <= end <= layout.operand_count()
  claim pieces.operand_count(layout.steps_pieces(from, start, end)) == end - start
  decreases end - start

  if end > start { count_in_steps(layout, from, start, end - 1) }
}

pub proof fn count_in_file(layout: Layout, from: Int, span: Span, is_last: Bool) {
  require 0 <= from <= span.from <= span.to <= layout.operand_count()

  spec leading = if span.from == from { layout.job.leading.size } else { 0 }
  spec trailing = if is_last { layout.job.trailing.size } else { 0 }

  claim pieces.operand_count(layout.file_outline(from, span, is_last))
    == leading + span.to - span.from + trailing

  count_in_steps(layout, from, span.from, span.to)
  prove pieces.operand_count(layout.opening_pieces(from, is_marked: true))
    == layout.job.leading.size
  prove pieces.operand_count(layout.tail_pieces(from, span.to)) == layout.job.trailing.size
}
