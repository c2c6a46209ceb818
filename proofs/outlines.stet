// Proves that the tool reads a layout's outline as the job asked.

part of layouts

pub proof fn read_join(tool: Tool, reading: Reading, first: [Piece], second: [Piece]) {
  claim reading.after_all(tool, first + second)
    == reading.after_all(tool, first).after_all(tool, second)
  decreases second.size

  if not second.is_empty() { read_join(tool, reading, first, second[..second.size - 1]) }
}

proof fn read_one(tool: Tool, reading: Reading, piece: Piece) {
  claim reading.after_all(tool, [piece]) == reading.after(tool, piece)
}

proof fn read_change(tool: Tool, reading: Reading, index: Int, before: Values, after: Values) {
  require reading.in_force.size == tool.options.size, 0 <= index < tool.options.size
  require reading.in_force[index] == before, before != after, not reading.options_ended
  require can_change(tool.options[index], before, after)
  claim reading.after_all(tool, transitions.change(tool.options[index], index, before, after))
    == Reading { ..reading, in_force: reading.in_force.with_item_at(index, after) }

  read_join(tool, reading, [:reset(index)], [:switches(index, after)])
  read_one(tool, reading, :reset(index))
  read_one(tool, reading.after(tool, :reset(index)), :switches(index, after))
  read_one(tool, reading, :switches(index, after))
  if before.is_prefix_of(after) {
    read_one(tool, reading, :switches(index, after[before.size..]))
  }
}

// Changes set the options that differ, and leave everything else alone.
proof fn read_changes(tool: Tool, reading: Reading, before: [Values], after: [Values], count: Int) {
  require reading.in_force.size == before.size == after.size == tool.options.size
  require 0 <= count <= tool.options.size
  require every index in 0..count {
    if before[index] != after[index] {
      reading.in_force[index] == before[index]
        and can_change(tool.options[index], before[index], after[index])
        and not reading.options_ended
    }
  }

  spec next = reading.after_all(tool, transitions.changes(tool, before, after, count))

  claim next == Reading { ..reading, in_force: next.in_force }
  claim next.in_force.size == tool.options.size and every index, values in next.in_force {
    values
      == if index < count and before[index] != after[index] {
        after[index]
      } else {
        reading.in_force[index]
      }
  }

  if count > 0 {
    last = count - 1
    earlier = transitions.changes(tool, before, after, last)
    read_changes(tool, reading, before, after, last)
    read_join(
      tool,
      reading,
      earlier,
      transitions.change(tool.options[last], last, before[last], after[last]),
    )
    if before[last] != after[last] {
      read_change(tool, reading.after_all(tool, earlier), last, before[last], after[last])
    }
  }
}

proof fn read_fixed(tool: Tool, reading: Reading, fixed: [Spelled], words: [Word]) {
  require operands.pass_fixed(tool, fixed, words), reading.in_force.size == tool.options.size
  require fixed.is_empty() or if tool.has_early_marker() { reading.options_ended }
  require fixed.is_empty() or readings.only_whole_settings(tool, reading.in_force)

  spec next = reading.after_all(tool, fixed.map(one => one.piece(tool)))

  claim next == Reading { ..reading, operands: next.operands }
  claim reading.operands.is_prefix_of(next.operands)
    and readings.are_fixed(tool, next.operands[reading.operands.size..], words)

  decreases fixed.size

  if not fixed.is_empty() {
    last = fixed.size - 1
    read_fixed(tool, reading, fixed[..last], words[..last])
  }
}

// What's in force between the steps, once the operands in `from..to` have been read.
spec fn Layout.in_force_after(self, from: Int, to: Int) -> [Values] {
  @tool.options.map(option => match option.scope {
    :invocation => asked(@job, from, option)
    :sticky(_) | :bracketed(_) | :one_way if to > from => asked(@job, to - 1, option)
    else => []
  })
}

// An invocation with lists doesn't write the marker, so `is_marked` is false for it.
pub spec fn Layout.has_read(self, reading: Reading, from: Int, to: Int, is_marked: Bool) -> Bool {
  require 0 <= from <= to <= @operand_count()

  first = @job.leading.size
  not reading.is_misread
    and reading.options_ended == (is_marked and @is_after_marker(from, to))
    and reading.in_force == @in_force_after(from, to)
    and reading.operands.size == first + to - from
    and readings.are_fixed(@tool, reading.operands[..first], @job.leading.map(one => one.word))
    and every at in from..to {
      reading.operands[first + at - from].is_operand(@tool, @job, at)
    }
}

proof fn read_opening(layout: Layout, from: Int) {
  require 0 <= from < layout.operand_count()

  spec tool = layout.tool

  spec next = readings.start(tool).after_all(tool, layout.opening_pieces(from))

  claim layout.has_read(next, from, from, true) and next.lists.is_empty()

  start = readings.start(tool)
  switches = layout.settings_pieces(:invocation, from)
  marker: [Piece] = if tool.has_early_marker() { [:marker] } else { [] }
  read_changes(
    tool,
    start,
    layout.defaults(),
    layout.asked_in(:invocation, from),
    tool.options.size,
  )
  prove start.after_all(tool, switches).in_force == layout.in_force_after(from, from)
  read_one(tool, start.after_all(tool, switches), :marker)
  read_join(tool, start, switches, marker)
  read_fixed(
    tool,
    start.after_all(tool, switches + marker),
    layout.leading.spelled,
    layout.job.leading.map(one => one.word),
  )
}

// Operands that share an invocation agree in the options that apply to all of it.
proof fn whole_settings_agree(layout: Layout, from: Int, to: Int) {
  require 0 <= from < to <= layout.operand_count(), layout.can_share(from, to)
  claim every option in layout.tool.options {
    if option.scope is :invocation | :after_operands {
      every at in from..to {
        asked(layout.job, at, option) == asked(layout.job, from, option)
      }
    }
  }

  decreases to - from

  if to > from + 1 { whole_settings_agree(layout, from, to - 1) }
}

// The switches before an operand put its settings in force.
proof fn read_switches(layout: Layout, reading: Reading, from: Int, at: Int) {
  require 0 <= from <= at < layout.operand_count(), layout.can_share(from, at + 1)
  require reading.in_force == layout.in_force_after(from, at)
  require if reading.options_ended { layout.is_after_marker(from, at) }

  spec tool = layout.tool
  spec sticky = all_changes(tool, layout.sticky_before(from, at), layout.asked_sticky(at))
  spec in_force = tool.options.map(option => {
    if option.scope is :after_operands { [] } else { asked(layout.job, at, option) }
  })

  claim reading.after_all(tool, sticky + layout.settings_pieces(:next_operand, at))
    == Reading { ..reading, in_force }

  count = tool.options.size
  whole_settings_agree(layout, from, at + 1)
  prove layout.can_join(from, at)
  read_changes(tool, reading, layout.sticky_before(from, at), layout.asked_sticky(at), count)
  read_changes(
    tool,
    reading.after_all(tool, sticky),
    layout.defaults(),
    layout.asked_in(:next_operand, at),
    count,
  )
  read_join(tool, reading, sticky, layout.settings_pieces(:next_operand, at))
  prove reading.after_all(tool, sticky + layout.settings_pieces(:next_operand, at)).in_force
    == in_force
}

pub proof fn read_step(layout: Layout, reading: Reading, from: Int, at: Int) {
  require 0 <= from <= at < layout.operand_count(), layout.can_share(from, at + 1)
  require layout.has_read(reading, from, at, true)

  spec tool = layout.tool
  spec next = reading.after_all(tool, layout.step_pieces(from, at))

  claim layout.has_read(next, from, at + 1, true) and next.lists == reading.lists

  operand = layout.entries[at].operand
  switches = all_changes(tool, layout.sticky_before(from, at), layout.asked_sticky(at))
    + layout.settings_pieces(:next_operand, at)
  needs_marker = operand is :after_marker(_) and not layout.is_after_marker(from, at)
  marker: [Piece] = if needs_marker { [:marker] } else { [] }
  read_switches(layout, reading, from, at)
  switched = reading.after_all(tool, switches)
  read_join(tool, reading, switches, marker)
  read_one(tool, switched, :marker)
  marked = reading.after_all(tool, switches + marker)
  prove layout.entries[at].stands_for(tool, layout.job.operands[at])
  prove marked == Reading { ..switched, options_ended: layout.is_after_marker(from, at + 1) }
  read_join(tool, reading, switches + marker, [operand.piece(tool)])
  read_one(tool, marked, operand.piece(tool))
  seen = Seen {
    text: operand.text(tool),
    is_value: operand is :as_value(_),
    in_force: marked.in_force,
  }

  prove next == Reading { ..marked, in_force: next.in_force, operands: reading.operands + [seen] }
  prove seen.is_operand(tool, layout.job, at)
  whole_settings_agree(layout, from, at + 1)
  prove next.in_force == layout.in_force_after(from, at + 1)
}

proof fn read_steps(layout: Layout, reading: Reading, from: Int, to: Int) {
  require 0 <= from <= to <= layout.operand_count(), layout.can_share(from, to)
  require layout.has_read(reading, from, from, true)

  spec next = reading.after_all(layout.tool, layout.steps_pieces(from, from, to))

  claim layout.has_read(next, from, to, true) and next.lists == reading.lists

  decreases to - from

  if to > from {
    earlier = layout.steps_pieces(from, from, to - 1)
    read_steps(layout, reading, from, to - 1)
    read_step(layout, reading.after_all(layout.tool, earlier), from, to - 1)
    read_join(layout.tool, reading, earlier, layout.step_pieces(from, to - 1))
  }
}

// Once the marker has been written, nothing is on that trailing operands would need reset.
proof fn nothing_is_on_after_marker(layout: Layout, from: Int, to: Int) {
  require 0 <= from < to <= layout.operand_count(), layout.can_share(from, to)
  require layout.is_after_marker(from, to), not layout.job.trailing.is_empty()
  claim every option in layout.tool.options {
    if option.scope is :sticky(_) { asked(layout.job, to - 1, option).is_empty() }
  }

  decreases to - from

  if to > from + 1 and layout.is_after_marker(from, to - 1) {
    nothing_is_on_after_marker(layout, from, to - 1)
  }
}

pub proof fn read_ending(layout: Layout, reading: Reading, span: Span, is_marked: Bool) {
  require span.from < span.to <= layout.operand_count(), layout.can_share(span.from, span.to)
  require layout.has_read(reading, span.from, span.to, is_marked)
  require is_marked or layout.job.trailing.is_empty() or not layout.tool.has_early_marker()

  spec tool = layout.tool
  spec closed = reading.after_all(tool, layout.closing_pieces(span.to - 1))
  spec next = closed.after_all(tool, layout.ending_pieces(span.from))

  claim next.is_as_asked(tool, layout.job, span) and next.lists == reading.lists

  count = tool.options.size
  switches = layout.settings_pieces(:after_operands, span.from)
  prove if reading.options_ended { tool.operands is :after_marker(_) }
  if reading.options_ended and not layout.job.trailing.is_empty() {
    nothing_is_on_after_marker(layout, span.from, span.to)
  }

  read_changes(tool, reading, layout.asked_closed(span.to - 1), layout.defaults(), count)
  read_changes(tool, closed, layout.defaults(), layout.asked_in(:after_operands, span.from), count)
  read_fixed(
    tool,
    closed.after_all(tool, switches),
    layout.trailing.spelled,
    layout.job.trailing.map(one => one.word),
  )
  read_join(tool, closed, switches, layout.trailing.spelled.map(one => one.piece(tool)))
  whole_settings_agree(layout, span.from, span.to)
}

pub proof fn outline_is_read_as_asked(layout: Layout, span: Span) {
  require span.from < span.to <= layout.operand_count(), layout.can_share(span.from, span.to)

  spec tool = layout.tool
  spec reading = readings.start(tool).after_all(tool, layout.outline(span.from, span.to))

  claim reading.is_as_asked(tool, layout.job, span) and reading.lists.is_empty()

  start = readings.start(tool)
  opening = layout.opening_pieces(span.from)
  steps = layout.steps_pieces(span.from, span.from, span.to)
  closing = layout.closing_pieces(span.to - 1)

  // The opening and the steps leave each operand read, with its settings.
  read_opening(layout, span.from)
  read_steps(layout, start.after_all(tool, opening), span.from, span.to)

  // The closing and the ending add the last switches and the trailing operands.
  read_ending(layout, start.after_all(tool, opening + steps), span, true)
  read_join(tool, start, opening + steps + closing, layout.ending_pieces(span.from))
}

pub proof fn steps_join(layout: Layout, from: Int, middle: Int, to: Int) {
  require 0 <= from <= middle <= to <= layout.operand_count()
  claim layout.steps_pieces(from, from, to)
    == layout.steps_pieces(from, from, middle) + layout.steps_pieces(from, middle, to)
  decreases to - middle

  if to > middle { steps_join(layout, from, middle, to - 1) }
}

proof fn count_in_steps(layout: Layout, from: Int, start: Int, end: Int) {
  require 0 <= from <= start <= end <= layout.operand_count()
  claim pieces.operand_count(layout.steps_pieces(from, start, end)) == end - start
  decreases end - start

  if end > start { count_in_steps(layout, from, start, end - 1) }
}

pub proof fn count_in_file(layout: Layout, from: Int, span: Span, is_last: Bool) {
  require 0 <= from <= span.from <= span.to <= layout.operand_count()

  spec leading = if span.from == from { layout.job.leading.size } else { 0 }
  spec trailing = if is_last { layout.job.trailing.size } else { 0 }

  claim pieces.operand_count(layout.file_outline(from, span, is_last))
    == leading + span.to - span.from + trailing

  count_in_steps(layout, from, span.from, span.to)
  prove pieces.operand_count(layout.opening_pieces(from)) == layout.job.leading.size
  prove pieces.operand_count(layout.ending_pieces(from)) == layout.job.trailing.size
}
