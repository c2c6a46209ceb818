// A command line that leaves the options where they are, and puts each operand that it can in a
// list.

part proofs/filling_lists

import ./command_lines { CommandLine }
import ./invocations { ArgumentFile, Invocation, Span }
import ./layouts { Layout }
import ./limits { Limit }
import ./lists { ListSupport }
import ./pieces { OperandList, Piece, arguments_of }
import ./readings { Division }
import ./refusals { Obstacle, Refusal }
import ./spellings
import ./stems

pub type Listing {
  pub readonly line: CommandLine,
  pub readonly lists: List<ArgumentFile> = [],
  pub readonly stem: Str,
  support: read ListSupport,
  // How many files the earlier invocations have.
  file_count: Size,
  // What follows the command on the line.
  written: ProofOnly<List<Piece>>,
}
  claim @line.layout.may_use(@support)
  claim @line.arguments == @line.layout.tool.command + arguments_of(@line.layout.tool, @written)
  claim is_listed(@line.layout, @support, @written, @lists, @line.operands.from, @line.operands.to)
  claim stems.are_named(@line.layout.tool, @stem, @lists)

// One with no operands yet, whose first will be `from`. Returns none if the job can't use lists, or
// its options alone are too long.
pub fn Listing.start(
  layout: Layout,
  limit: Limit,
  from: Size,
  stem: Str,
  file_count: Size,
) -> Listing? {
  require from < layout.operand_count()

  support = try layout.tool.operand_lists
  if support.kind is :sole and layout.has_fixed_operands() { return none }
  line = try CommandLine.start(layout, limit, from, is_marked: false)
  proof listing_starts(layout, support, from)
  spec opening = layout.opening_pieces(from, is_marked: false)
  Listing { line, stem, support, file_count, written: proof_only(opening) }
}

// Adds the next operand, or fails and changes nothing.
pub fn Listing.add_operand(edit self) fails Obstacle | Refusal {
  require not @line.is_complete()
  claim @continues(old self)
  claim @line.operands.to == (old self).line.operands.to + if succeeds { 1 } else { 0 }
  claim if fails Refusal(refusal) {
    refusal is :bad_file_stem and stems.misreads_a_list(@line.layout.tool, @stem)
  }

  at = @line.operands.to
  lead_in = @line.layout.lead_in(@line.operands.from, at)
  is_list_open = lead_in.is_empty() and @lists.last()?.operands.to == at
  match @line.layout.list_entry(@support, at) {
    some(entry) if is_list_open => @extend_list(entry)
    some(entry) => @start_list(lead_in, entry)
    none if @support.kind is :sole => fail Obstacle.sole_list
    none => @leave_on_line(lead_in)
  }
}

// Only the operands that it has may differ.
pub spec fn Listing.continues(self, earlier: Listing) -> Bool {
  @line.layout == earlier.line.layout
    and @line.limit == earlier.line.limit
    and @line.operands.from == earlier.line.operands.from
    and @stem == earlier.stem
}

// The next operand can join the others, after these arguments.
spec fn Listing.leads_in_with(self, lead_in: [Text]) -> Bool {
  Span { from, to } = @line.operands
  to < @line.layout.operand_count()
    and @line.layout.can_join(from, to)
    and lead_in == arguments_of(@line.layout.tool, @line.layout.lead_in_pieces(from, to))
}

// A list can have the next operand, as this entry.
spec fn Listing.can_list_as(self, entry: Str) -> Bool {
  at = @line.operands.to
  at < @line.layout.operand_count()
    and @line.layout.can_list(@support, at)
    and entry == @line.layout.operand_text(at)
}

fn Listing.leave_on_line(edit self, take lead_in: List<Text>) fails Obstacle {
  require not @line.is_complete()
  proved require @leads_in_with(lead_in) and @support.kind is :positional
  claim @line.operands.to == (old self).line.operands.to + if succeeds { 1 } else { 0 }

  layout = @line.layout
  Span { from, to: at } = @line.operands
  var step = lead_in
  layout.write_operand(at, edit step)
  prove step == arguments_of(layout.tool, layout.step_pieces(from, at))
  @line.add(step)
  proof listing_passes(layout, @support, @written, @lists, from, at)
  @written = proof_only(@written + layout.step_pieces(from, at))
}

fn Listing.start_list(edit self, take lead_in: List<Text>, entry: Str) fails Obstacle | Refusal {
  require not @line.is_complete()
  proved require @leads_in_with(lead_in) and @can_list_as(entry)
  proved require not (lead_in.is_empty() and is_open(@lists, @line.operands.to))
  claim @line.operands.to == (old self).line.operands.to + if succeeds { 1 } else { 0 }

  spec layout = @line.layout
  spec from = @line.operands.from
  at = @line.operands.to
  path = @next_path()
  spec added = new_list_pieces(layout, @lists.is_empty(), path, from, at)
  var step = lead_in
  @name_list(path, edit step)
  prove step == arguments_of(layout.tool, added)
  @line.add(step)

  contents = entry + @support.ending.text()
  list = ArgumentFile { path, contents, operands: Span { from: at, to: at + 1 } }
  proof list_starts(layout, @support, @written, @lists, list, from, at)
  @written = proof_only(@written + added)
  @lists.push(list)
}

fn Listing.extend_list(edit self, entry: Str) fails Obstacle {
  require not @line.is_complete() and not @lists.is_empty()
  proved require @leads_in_with([]) and @can_list_as(entry) and is_open(@lists, @line.operands.to)
  claim @line.operands.to == (old self).line.operands.to + if succeeds { 1 } else { 0 }

  at = @line.operands.to
  @line.add([])

  spec before = @lists
  edit list = @lists[@lists.size - 1]
  list.contents.add(entry)
  list.contents.add(@support.ending.text())
  list.operands.to = at + 1
  proof list_grows(@line.layout, @support, @written, before, @lists, @line.operands.from, at)
  @written = proof_only(with_entry(@written, entry))
}

fn Listing.next_path(self) -> Text {
  claim spellings.is_file_name(@line.layout.tool, @stem, result)
  claim if stems.spell_list(@line.layout.tool, @support, result) is none {
    stems.misreads_a_list(@line.layout.tool, @stem)
  }

  number = @file_count + @lists.size + 1
  proof stems.numbered_is_file_name(@line.layout.tool, @stem, number)
  stems.path_for(@stem, number, :list)
}

// Writes the arguments that name the next list. The companions come before the first.
fn Listing.name_list(self, path: Str, edit arguments: List<Text>) fails Refusal {
  named = stems.spell_list(@line.layout.tool, @support, path) else fail Refusal.bad_file_stem
  if @lists.is_empty() { arguments.extend(@support.companions) }
  arguments.append(named)
}

// Returns none if no operand went in a list.
pub fn Listing.finish(take self) -> Invocation? {
  spec layout = (old self).line.layout

  claim if result is some(invocation) {
    invocation.operands == (old self).line.operands
      and invocation.operands.from < invocation.operands.to
      and invocation.files == old @lists
      and (old self).line.limit.allows(invocation.arguments)
      and invocation.has_sound_lists(layout.tool)
      and readings.does_as_asked(layout.tool, layout.job, invocation)
  }

  Listing { line, lists, support, written, .. } = take self
  if lists.is_empty() { return none }
  operands = line.operands
  invocation = Invocation { arguments: line.finish(), operands, files: lists }
  proof listing_does_as_asked(layout, support, written, invocation)
  invocation
}

// Why a sole list can't have the whole job, if the job could use one and there's room to name it.
// That needn't be where the longest invocation ends, since a command line may get further.
pub fn sole_list_refusal(layout: Layout, limit: Limit, stem: Str) -> Refusal? fails Refusal {
  require layout.operand_count() > 0
  claim if succeeds and result is some(refusal) { refusal is :needs_split(_, _) }
  claim if fails refusal {
    refusal is :bad_file_stem and stems.misreads_a_list(layout.tool, stem)
  }

  listing = try Listing.start(layout, limit, from: 0, stem: stem, file_count: 0)
  if listing.support.kind is not :sole { return none }
  var step = List<Text>()
  listing.name_list(listing.next_path(), edit step)
  if not listing.line.has_room_for(step) { return none }

  var unlisted: Size? = none
  for at in 0..layout.operand_count() {
    // A setting that splits the job would do so whatever the list could hold.
    _ = layout.lead_in(0, at) catch blocked { return Refusal.needs_split(at, blocked) }
    if unlisted is none and layout.list_entry(listing.support, at) is none { unlisted = at }
  }

  Refusal.needs_split(try unlisted, :sole_list)
}
