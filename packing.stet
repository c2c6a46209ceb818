// Fills one invocation with as many operands as it has room for.

part proofs/packing

import ./command_lines { CommandLine }
import ./invocations { ArgumentFile, Invocation, Span }
import ./layouts { Layout }
import ./limits { Limit }
import ./listings { Listing }
import ./pieces { Piece, are_in_file, arguments_of }
import ./quoting { FileSyntax }
import ./readings { Division }
import ./refusals { Obstacle, Refusal }
import ./spellings
import ./stems

// The obstacle is what kept the next operand out. It's none if there are no more.
pub data Filled { invocation: Invocation, obstacle: Obstacle? }

// The invocation starts at operand `from`, covers at least that one, and is within the limits.
pub spec fn Filled.is_sound(self, layout: Layout, limit: Limit, from: Int) -> Bool {
  span = @invocation.operands
  from == span.from < span.to <= layout.operand_count()
    and (@obstacle is none) == (span.to == layout.operand_count())
    and limit.allows(@invocation.arguments)
    and (@invocation.has_sound_files(layout.tool) or @invocation.has_sound_lists(layout.tool))
}

// The invocation has the layout's outline for its operands, on its command line or in its files.
pub spec fn follows(layout: Layout, invocation: Invocation) -> Bool {
  Span { from, to } = invocation.operands
  if to > layout.operand_count() or not layout.can_share(from, to) { return false }
  if invocation.files.is_empty() { return invocation.arguments == layout.command_line(from, to) }

  support = layout.tool.argument_files else return false
  invocation.arguments
      == layout.tool.command + invocation.files.map(file => support.prefix + file.path)
    and every at, file in invocation.files {
      has_outline(layout, support.syntax, from, file, at == invocation.files.size - 1)
    }
}

spec fn has_outline(
  layout: Layout,
  syntax: FileSyntax,
  from: Size,
  file: ArgumentFile,
  is_last: Bool,
) -> Bool {
  from <= file.operands.from < file.operands.to <= layout.operand_count()
    and are_in_file(
      layout.tool,
      syntax,
      layout.file_outline(from, file.operands, is_last),
      file.contents,
    )
}

// No command line that starts where the invocation does could have more operands. If it has files,
// none could have as many.
pub spec fn is_full(layout: Layout, limit: Limit, invocation: Invocation) -> Bool {
  Span { from, to } = invocation.operands
  (invocation.files.is_empty() or not layout.fits(limit, from, to))
    and every end in to + 1..=layout.operand_count() { not layout.fits(limit, from, end) }
}

// Returns the longest invocation that starts at operand `from`, or none if that one doesn't fit.
// It only uses argument files or lists if they let it cover more operands, and prefers argument
// files on a tie. Earlier invocations have `file_count` of them.
pub fn fill(layout: Layout, limit: Limit, from: Size, file_stem: Str?, file_count: Size) -> Filled?
    fails Refusal {
  require from < layout.operand_count()
  claim if succeeds and result is some(filled) { filled.is_sound(layout, limit, from) }
  claim if succeeds and result is some(filled) {
    readings.does_as_asked(layout.tool, layout.job, filled.invocation)
  }

  claim if succeeds and result is some(filled) { is_full(layout, limit, filled.invocation) }
  claim if succeeds and result is some(filled) {
    every file in filled.invocation.files {
      file_stem is some(stem) and spellings.is_file_name(layout.tool, stem, file.path)
    }
  }

  claim if succeeds and result is none {
    every end in from + 1..=layout.operand_count() { not layout.fits(limit, from, end) }
  }

  claim if fails refusal {
    refusal is :bad_file_stem
      and file_stem is some(stem)
      and stems.misreads_a_list(layout.tool, stem)
  }

  proof if not layout.fits(limit, from, from + 1) {
    layouts.no_more_fit(layout, limit, from, from + 1)
  }

  direct = fill_command_line(layout, limit, from)
  proof if direct is some(filled) { outline_does_as_asked(layout, filled.invocation) }
  if direct is some(filled) and filled.obstacle != :length { return direct }
  stem = file_stem else return direct
  through_files = fill_files(layout, limit, from, stem, file_count)

  // Like a command line, argument files do as asked because they follow the outline.
  proof if through_files is some(filled) { outline_does_as_asked(layout, filled.invocation) }
  longer(longer(direct, through_files), fill_lists(layout, limit, from, stem, file_count))
}

// Returns the one invocation of an indivisible job, or fails with what keeps it from having one.
pub fn fill_whole(layout: Layout, limit: Limit, file_stem: Str?) -> Invocation fails Refusal {
  require layout.operand_count() > 0
  claim if succeeds {
    Filled { invocation: result, obstacle: none }.is_sound(layout, limit, 0)
      and readings.does_as_asked(layout.tool, layout.job, result)
      and is_full(layout, limit, result)
      and every file in result.files {
        file_stem is some(stem) and spellings.is_file_name(layout.tool, stem, file.path)
      }
  }

  claim if fails refusal {
    match refusal {
      :too_long(at) => at == 0 and not layout.fits(limit, 0, 1)
      :needs_split(_, _) => not layout.fits(limit, 0, layout.operand_count())
      :bad_file_stem => file_stem is some(stem) and stems.misreads_a_list(layout.tool, stem)
      else => false
    }
  }

  var refusal = Refusal.too_long(0)
  if fill(layout, limit, 0, file_stem, 0) is some(longest) {
    obstacle = longest.obstacle else return longest.invocation
    refusal = :needs_split(longest.invocation.operands.to, obstacle)
  }

  // If a sole list is at fault, that says more than where the longest invocation ends.
  stem = file_stem else fail refusal
  fail listings.sole_list_refusal(layout, limit, stem) else refusal
}

// The one that covers more operands, or the first on a tie.
fn longer(take first: Filled?, take second: Filled?) -> Filled? {
  first_end = first?.invocation.operands.to else return second
  second_end = second?.invocation.operands.to else return first
  if second_end > first_end { second } else { first }
}

fn fill_command_line(layout: Layout, limit: Limit, from: Size) -> Filled? {
  require from < layout.operand_count()
  claim if result is some(filled) { filled.is_sound(layout, limit, from) }
  claim if result is some(filled) {
    follows(layout, filled.invocation) and filled.invocation.files.is_empty()
  }

  claim if result is some(filled) { is_full(layout, limit, filled.invocation) }
  claim if result is none { not layout.fits(limit, from, from + 1) }

  proof layouts.fits_by_parts(layout, limit, from, from)
  var line = try CommandLine.start(layout, limit, from, is_marked: true), obstacle: Obstacle? = none
  while not line.is_complete() {
    invariant line.layout == layout and line.limit == limit and line.operands.from == from
    invariant line.arguments
      == layout.tool.command + arguments_of(
        layout.tool,
        layout.opening_pieces(from, is_marked: true)
          + layout.steps_pieces(from, from, line.operands.to),
      )
    decreases layout.operand_count() - line.operands.to

    proof layouts.fits_by_parts(layout, limit, from, line.operands.to)
    line.add(layout.step(from, line.operands.to)) catch blocked {
      prove not layout.fits(limit, from, line.operands.to + 1)
      obstacle = blocked
      break
    }
  }

  operands = line.operands
  prove not layout.fits(limit, from, operands.to + 1)
  proof if obstacle is not none { layouts.no_more_fit(layout, limit, from, operands.to + 1) }
  if operands.to == from { return none }
  Filled { invocation: Invocation { arguments: line.finish(), operands }, obstacle }
}

// Leaves just the command and the files' names on the command line. A file ends between two
// operands, and keeps room for all that follows the last operand in case it's the last.
fn fill_files(layout: Layout, limit: Limit, from: Size, stem: Str, file_count: Size) -> Filled? {
  require from < layout.operand_count()
  claim if result is some(filled) { filled.is_sound(layout, limit, from) }
  claim if result is some(filled) { follows(layout, filled.invocation) }
  claim if result is some(filled) { filled.invocation.has_sound_files(layout.tool) }
  claim if result is some(filled) { stems.are_named(layout.tool, stem, filled.invocation.files) }

  support = try layout.tool.argument_files
  opening = try quoting.file_text(support.syntax, layout.opening(from, is_marked: true))
  last_options = try quoting.file_text(support.syntax, layout.last_options(from))
  ending = try quoting.file_text(support.syntax, layout.ending())
  var arguments = copy layout.tool.command, files = List<ArgumentFile>()
  var room = try limit.room_after(limit.max_length, arguments)
  var to = from, closing = ClosingText {}, obstacle: Obstacle? = none
  while to < layout.operand_count() {
    invariant room >= 0
      and limit.total(arguments) + room == limit.max_length
      and limit.allows_each(arguments)
    invariant invocations.cover(files.map(file => file.operands), from, to)
    invariant every file in files { support.allows(file.contents.size) }
    invariant if files.last() is some(last) {
      support.allows(last.contents.size + closing.size() + last_options.size + ending.size)
    }

    invariant from <= to <= layout.operand_count() and layout.can_share(from, to)
    invariant arguments == layout.tool.command + files.map(file => support.prefix + file.path)
    invariant every file in files { has_outline(layout, support.syntax, from, file, false) }

    (step, next_closing) = step_as_text(layout, support.syntax, from, to) catch blocked {
      obstacle = blocked
      break
    }

    needed = step.size + next_closing.size() + last_options.size + ending.size
    if edit files.last() is some(file) and support.allows(file.contents.size + needed) {
      proof file_grows(layout, support.syntax, from, file, step)
      file.contents.add(step)
      file.operands.to = to + 1
    } else {
      head = if files.is_empty() { opening[..] } else { "" }
      path = stems.path_for(stem, file_count + files.size + 1, :arguments)
      reference = [support.prefix + path]
      if support.allows(head.size + needed) and limit.room_after(room, reference) is some(left) {
        room = left
      } else {
        obstacle = :length
        break
      }

      proof file_starts(layout, support.syntax, from, to, head, step)
      arguments.extend(reference)
      files.push(ArgumentFile {
        path,
        contents: head + step,
        operands: Span { from: to, to: to + 1 },
      })
    }

    closing = next_closing
    to += 1
  }

  edit last = files.last() else return none
  proof file_ends(layout, support.syntax, from, last, closing, last_options, ending)
  last.contents.add(closing.resets + last_options + closing.switches + ending)
  Filled { invocation: Invocation { arguments, operands: Span { from, to }, files }, obstacle }
}

// A Closing as it's written in an argument file.
data ClosingText { resets: Text = "", switches: Text = "" }

fn ClosingText.size(self) -> Int { @resets.size + @switches.size }

spec fn ClosingText.follows(self, layout: Layout, syntax: FileSyntax, last: Int) -> Bool {
  are_in_file(layout.tool, syntax, layout.reset_pieces(last), @resets)
    and are_in_file(layout.tool, syntax, layout.closing_switch_pieces(last), @switches)
}

// The step for operand `at`, and the closing that would follow it.
fn step_as_text(layout: Layout, syntax: FileSyntax, from: Size, at: Size) -> (Text, ClosingText)
    fails Obstacle {
  require from <= at < layout.operand_count()
  claim if succeeds {
    layout.can_join(from, at)
      and are_in_file(layout.tool, syntax, layout.step_pieces(from, at), result.0)
      and result.1.follows(layout, syntax, at)
  }

  step = quoting.file_text(syntax, layout.step(from, at)) else fail Obstacle.file_syntax
  closing = layout.closing(at)
  resets = quoting.file_text(syntax, closing.resets) else fail Obstacle.file_syntax
  switches = quoting.file_text(syntax, closing.switches) else fail Obstacle.file_syntax
  (step, ClosingText { resets, switches })
}

// Leaves the options on the command line, and puts each operand that it can in a list. Returns none
// if that takes no list.
fn fill_lists(layout: Layout, limit: Limit, from: Size, stem: Str, file_count: Size) -> Filled?
    fails Refusal {
  require from < layout.operand_count()
  claim if succeeds and result is some(filled) { filled.is_sound(layout, limit, from) }
  claim if succeeds and result is some(filled) {
    readings.does_as_asked(layout.tool, layout.job, filled.invocation)
  }

  claim if succeeds and result is some(filled) {
    stems.are_named(layout.tool, stem, filled.invocation.files)
  }

  claim if fails refusal {
    refusal is :bad_file_stem and stems.misreads_a_list(layout.tool, stem)
  }

  var listing = try Listing.start(layout, limit, from, stem, file_count), obstacle: Obstacle? = none
  while not listing.line.is_complete() {
    invariant listing.line.layout == layout
      and listing.line.limit == limit
      and listing.line.operands.from == from
      and listing.stem == stem
    decreases layout.operand_count() - listing.line.operands.to

    listing.add_operand() catch Obstacle(blocked) {
      obstacle = blocked
      break
    }
  }

  Filled { invocation: try listing.finish(), obstacle }
}
