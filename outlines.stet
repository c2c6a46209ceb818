// A plain version of the layout, in pieces, which the code is proved to follow.

part of layouts

// Every option's setting, where operand `at` has its own for those in `scope`.
spec fn Layout.asked_in(self, scope: Scope, at: Int) -> [Values] {
  @tool.options.map(option => if option.scope == scope { asked(@job, at, option) } else { [] })
}

spec fn Layout.asked_sticky(self, at: Int) -> [Values] {
  @tool.options.map(option => {
    if stays_in_force(option) { asked(@job, at, option) } else { [] }
  })
}

// The settings that are reset after operand `at`, if it's the last in its invocation.
spec fn Layout.asked_closed(self, at: Int) -> [Values] {
  @tool.options.map(option => {
    is_reset =
      option.scope is :bracketed(_) or (option.scope is :sticky(_) and not @job.trailing.is_empty())
    if is_reset and not @is_carried_over(at, option) { asked(@job, at, option) } else { [] }
  })
}

// Those that are left for the first trailing operand's switches to change.
spec fn Layout.asked_left(self, at: Int) -> [Values] {
  @tool.options.map(option => {
    if stays_in_force(option) and @is_carried_over(at, option) {
      asked(@job, at, option)
    } else {
      []
    }
  })
}

spec fn Layout.is_carried_over(self, at: Int, option: Option) -> Bool {
  not asked_of_fixed(@job.trailing, 0, option).is_empty()
    and not (option.scope is :bracketed(_) and @asks_for_last_options(at))
}

spec fn Layout.asks_for_last_options(self, at: Int) -> Bool {
  any option in @tool.options {
    option.scope is :after_operands and not asked(@job, at, option).is_empty()
  }
}

spec fn Layout.first_trailing(self) -> [Values] {
  fixed_operands.sticky_at(@tool, @job.trailing, 0)
}

spec fn Layout.defaults(self) -> [Values] { transitions.defaults(@tool) }

// The sticky settings that are in force before the step for operand `at`.
spec fn Layout.sticky_before(self, from: Int, at: Int) -> [Values] {
  if at == from {
    fixed_operands.sticky_at(@tool, @job.leading, @job.leading.size - 1)
  } else {
    @asked_sticky(at - 1)
  }
}

// Whether the marker has been written before the step for operand `at`.
spec fn Layout.is_after_marker(self, from: Int, at: Int) -> Bool {
  require 0 <= from and at <= @entries.size

  @tool.has_early_marker()
    or any earlier in from..at { @entries[earlier].operand is :after_marker(_) }
}

// Whether operand `at` can join those in `from..at` in an invocation, however long that gets.
pub spec fn Layout.can_join(self, from: Int, at: Int) -> Bool {
  require 0 <= from <= at < @operand_count()

  is_after_marker = @is_after_marker(from, at)
  at == from or every option in @tool.options {
    before = asked(@job, at - 1, option)
    after = asked(@job, at, option)
    match option.scope {
      :invocation | :after_operands => before == after
      :next_operand => not is_after_marker or after.is_empty()
      :sticky(_) | :bracketed(_) | :one_way => if is_after_marker {
        before == after
      } else {
        can_change(option, before, after)
      }
    }
  }
}

pub spec fn Layout.settings_pieces(self, scope: Scope, at: Int) -> [Piece] {
  all_changes(@tool, @defaults(), @asked_in(scope, at))
}

pub spec fn Layout.opening_pieces(self, from: Int, is_marked: Bool) -> [Piece] {
  marker: [Piece] = if is_marked and @tool.has_early_marker() { [:marker] } else { [] }
  @settings_pieces(:invocation, from) + marker + @leading.pieces(@tool, @job.leading, :leading)
}

// What the tool gets for operand `at`, from a command line or from a list.
pub spec fn Layout.operand_text(self, at: Int) -> [u8] {
  require 0 <= at < @operand_count()

  @entries[at].operand.text(@tool)
}

pub spec fn Layout.can_list(self, support: ListSupport, at: Int) -> Bool {
  require 0 <= at < @operand_count()

  spellings.is_entry(@tool, support, @operand_text(at)) and every option in @tool.options {
    if option.scope is :next_operand { asked(@job, at, option).is_empty() }
  }
}

pub spec fn Layout.lead_in_pieces(self, from: Int, at: Int) -> [Piece] {
  require 0 <= from <= at < @operand_count()

  operand = @entries[at].operand
  needs_marker = operand is :after_marker(_) and not @is_after_marker(from, at)
  marker: [Piece] = if needs_marker { [:marker] } else { [] }
  all_changes(@tool, @sticky_before(from, at), @asked_sticky(at))
    + @settings_pieces(:next_operand, at)
    + marker
}

pub spec fn Layout.step_pieces(self, from: Int, at: Int) -> [Piece] {
  require 0 <= from <= at < @operand_count()

  @lead_in_pieces(from, at) + [@entries[at].operand.piece(@tool)]
}

pub spec fn Layout.reset_pieces(self, last: Int) -> [Piece] {
  all_changes(@tool, @asked_closed(last), @defaults())
}

pub spec fn Layout.closing_switch_pieces(self, last: Int) -> [Piece] {
  all_changes(@tool, @asked_left(last), @first_trailing())
}

pub spec fn Layout.ending_pieces(self) -> [Piece] {
  @trailing.pieces(@tool, @job.trailing, :trailing)
}

// All that follows the last operand of an invocation for those in `from..to`.
pub spec fn Layout.tail_pieces(self, from: Int, to: Int) -> [Piece] {
  @reset_pieces(to - 1)
    + @settings_pieces(:after_operands, from)
    + @closing_switch_pieces(to - 1)
    + @ending_pieces()
}

// Whether one invocation can have the operands in `from..to`, however long that gets.
pub spec fn Layout.can_share(self, from: Int, to: Int) -> Bool {
  require 0 <= from and to <= @operand_count()

  every at in from..to { @can_join(from, at) }
}

// The steps for the operands in `start..end`, in an invocation that starts at operand `from`.
pub spec fn Layout.steps_pieces(self, from: Int, start: Int, end: Int) -> [Piece] {
  require 0 <= from <= start and end <= @operand_count()
  decreases end - start

  if end <= start {
    []
  } else {
    @steps_pieces(from, start, end - 1) + @step_pieces(from, end - 1)
  }
}

// All that follows the command in an invocation for the operands in `from..to`.
pub spec fn Layout.outline(self, from: Int, to: Int) -> [Piece] {
  require 0 <= from and to <= @operand_count()

  @opening_pieces(from, is_marked: true) + @steps_pieces(from, from, to) + @tail_pieces(from, to)
}

pub spec fn Layout.command_line(self, from: Int, to: Int) -> [[u8]] {
  require 0 <= from and to <= @operand_count()

  @tool.command + arguments_of(@tool, @outline(from, to))
}

// Whether the operands in `from..to` fit on one command line, without files.
pub spec fn Layout.fits(self, limit: Limit, from: Int, to: Int) -> Bool {
  opaque

  0 <= from < to <= @operand_count()
    and @can_share(from, to)
    and limit.allows(@command_line(from, to))
}

// What a file has for the operands in `span`, in an invocation that starts at operand `from`. It's
// the last file if `is_last`.
pub spec fn Layout.file_outline(self, from: Int, span: Span, is_last: Bool) -> [Piece] {
  require 0 <= from <= span.from and span.to <= @operand_count()

  head = if span.from == from { @opening_pieces(from, is_marked: true) } else { [] }
  tail = if is_last { @tail_pieces(from, span.to) } else { [] }
  head + @steps_pieces(from, span.from, span.to) + tail
}
