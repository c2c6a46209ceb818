// The order of an invocation's arguments, whatever its length. They are the tool's command, an
// opening, a step for each operand, a closing around the last options, and an ending.
// job_checks.stet has already refused any job that can't be written in that way.

part job_checks, outlines, proofs/fitting, proofs/job_checks, proofs/outlines, proofs/reading_lists

import ./changes { Gap }
import ./fixed_operands { FixedOperands, Side }
import ./invocations { Span }
import ./jobs { Job, Operand }
import ./limits { Limit }
import ./lists { ListSupport }
import ./operands { Spelled }
import ./options { Option, Scope }
import ./pieces { OperandList, Piece, arguments_of }
import ./readings { Reading, Seen, SeenList }
import ./refusals { Obstacle, Refusal }
import ./settings { Needs, SpelledSetting }
import ./spellings { Values, asked, asked_of_fixed, stays_in_force }
import ./tools { Tool }
import ./transitions { all_changes, can_change }

// A job that has been checked against its tool. An entry holds only its operand's own settings, so
// that a long list in the job's isn't copied or compared for each operand.
pub type Layout {
  pub readonly tool: Tool,
  job_settings: List<SpelledSetting>,
  leading: FixedOperands,
  entries: List<Entry>,
  trailing: FixedOperands,
  pub readonly job: ProofOnly<Job>,
}
  claim @tool.is_coherent() and @tool.suits_its_lists()
  claim settings.are_spelled(@tool, @job.settings, @job_settings)
  claim @leading.stand_for(@tool, @job.leading)
    and @leading.are_written(@tool, @job.leading, :leading)
  claim @trailing.stand_for(@tool, @job.trailing)
    and @trailing.are_written(@tool, @job.trailing, :trailing)
  claim @entries.size == @job.operands.size
    and every at, entry in @entries { entry.stands_for(@tool, @job.operands[at]) }
  claim every at, entry in @entries { is_last_marked(@entries, at, entry.last_marked) }
  claim every at in 0..@entries.size { can_come_first(@tool, @job, at) }
  claim @trailing.is_empty() or every at, entry in @entries { entry.can_be_undone(@tool, @job, at) }
  claim if (any entry in @entries { entry.operand is :after_marker(_) }) {
    fixed_operands.need_no_switches(@tool, @job.trailing)
  }

type Entry {
  operand: Spelled,
  settings: List<SpelledSetting>,
  // The last of the operands before this one that needs the marker.
  last_marked: Size?,
}

pub fn Layout.operand_count(self) -> Size { @entries.size }

pub fn Layout.has_fixed_operands(self) -> Bool {
  not (@leading.is_empty() and @trailing.is_empty())
}

// What follows the command in an invocation that starts at operand `from`. One with lists never has
// the marker, so `is_marked` is false for it.
pub fn Layout.opening(self, from: Size, is_marked: Bool) -> List<Text> {
  require from < @operand_count()
  claim result == arguments_of(@tool, @opening_pieces(from, is_marked))

  var arguments = @settings_in(:invocation, from)
  if is_marked and @tool.has_early_marker() and @tool.marker() is some(marker) {
    arguments.push(marker)
  }

  arguments + @leading.arguments
}

// The arguments that add operand `at` to an invocation that has those in `from..at`.
pub fn Layout.step(self, from: Size, at: Size) -> List<Text> fails Obstacle {
  require from <= at < @operand_count()
  claim succeeds == @can_join(from, at)
  claim if succeeds { result == arguments_of(@tool, @step_pieces(from, at)) }

  var arguments = @lead_in(from, at)
  @write_operand(at, edit arguments)
  arguments
}

pub fn Layout.write_operand(self, at: Size, edit arguments: List<Text>) {
  require at < @operand_count()

  @entries[at].operand.write(edit arguments)
}

// What a list would have for operand `at`, or none if it has to be on a command line.
pub fn Layout.list_entry(self, support: ListSupport, at: Size) -> Str? {
  require at < @operand_count()
  claim if result is some(text) { text == @operand_text(at) and @can_list(support, at) }

  proof transitions.changes_show(
    @tool,
    @defaults(),
    @asked_in(:next_operand, at),
    @tool.options.size,
  )
  text = @entries[at].operand.unswitched(@tool)
  if @tool.is_stream(text) or not support.holds(text) { return none }
  if @settings_in(:next_operand, at).is_empty() { text } else { none }
}

// The part of a step that comes before its operand.
pub fn Layout.lead_in(self, from: Size, at: Size) -> List<Text> fails Obstacle {
  require from <= at < @operand_count()
  claim succeeds == @can_join(from, at)
  claim if succeeds { result == arguments_of(@tool, @lead_in_pieces(from, at)) }

  spec before = @sticky_before(from, at)
  spec after = @asked_sticky(at)
  var arguments = if at == from { @first_switches(at) } else { @later_switches(at) }

  // These come last, so that nothing is between them and their operand.
  arguments.append(@settings_in(:next_operand, at))

  proof transitions.changes_show(@tool, before, after, @tool.options.size)
  proof transitions.changes_show(
    @tool,
    @defaults(),
    @asked_in(:next_operand, at),
    @tool.options.size,
  )

  entry = @entries[at]
  if @tool.has_early_marker() or (entry.last_marked is some(marked) and marked >= from) {
    if not arguments.is_empty() { fail Obstacle.marker }
  } else if entry.operand is :after_marker(_) and @tool.marker() is some(marker) {
    arguments.push(marker)
  }

  arguments
}

// What gives operand `at` its sticky settings, if it's the first in its invocation.
fn Layout.first_switches(self, at: Size) -> List<Text> {
  require at < @operand_count()

  spec before = @sticky_before(at, at)
  spec after = @asked_sticky(at)

  claim never panics
  claim result == arguments_of(@tool, all_changes(@tool, before, after))

  gap = Gap { follows: :fixed_operand, before: @leading.last_needs(), after: @needs(at) }
  gap.sticky_switches(@tool, proof_only(before), proof_only(after)) catch stuck {
    spec option = @tool.options[stuck.option]
    prove can_come_first(@tool, @job, at)
    prove not inherits(@job, at, option)
    prove can_change(option, before[stuck.option], after[stuck.option])
    panic("a job is refused if a leading operand's setting can't be undone")
  }
}

// The same for an operand that follows another of the job's.
fn Layout.later_switches(self, at: Size) -> List<Text> fails Obstacle {
  require 0 < at < @operand_count()

  spec before = @asked_sticky(at - 1)
  spec after = @asked_sticky(at)

  claim succeeds == every option in @tool.options {
    match option.scope {
      :invocation | :after_operands => asked(@job, at - 1, option) == asked(@job, at, option)
      :sticky(_) | :bracketed(_) | :one_way =>
        can_change(option, asked(@job, at - 1, option), asked(@job, at, option))
      :next_operand => true
    }
  }

  claim if succeeds {
    result == arguments_of(@tool, all_changes(@tool, before, after))
  }

  // Most operands have the same settings as the one before them.
  if @entries[at - 1].settings == @entries[at].settings {
    prove every index, option in @tool.options {
      asked(@job, at - 1, option) == asked(@job, at, option)
    } by {
      prove @wanted(at - 1, index) == @wanted(at, index)
      transitions.compare_by_arguments(option, asked(@job, at - 1, option), asked(@job, at, option))
    }

    proof transitions.no_changes(@tool, before, after, @tool.options.size)
    return []
  }

  whole = @find_whole_difference(at)
  gap = Gap { follows: :operand, before: @needs(at - 1), after: @needs(at) }
  arguments = gap.sticky_switches(@tool, proof_only(before), proof_only(after)) catch stuck {
    // Of two obstacles, the one that's named is the option that the tool declares first.
    first = min(stuck.option, whole else stuck.option)
    fail Obstacle.setting(@tool.options[first].name)
  }

  if whole is some(index) { fail Obstacle.setting(@tool.options[index].name) }
  arguments
}

// The first option for a whole invocation in which operand `at` differs from the one before it.
fn Layout.find_whole_difference(self, at: Size) -> Size? {
  require 0 < at < @operand_count()
  claim if result is some(index) { index < @tool.options.size }
  claim (result is none) == every option in @tool.options {
    if option.scope is :invocation | :after_operands {
      asked(@job, at - 1, option) == asked(@job, at, option)
    }
  }

  // They can only differ in an option that one of them sets itself.
  earlier = @find_whole_difference_among(@entries[at - 1].settings, at)
  later = @find_whole_difference_among(@entries[at].settings, at)
  prove every index, option in @tool.options {
    earlier is not none or later is not none or not @splits_at(at, index)
  } by {
    prove @differs(at, index) == (asked(@job, at - 1, option) != asked(@job, at, option))
  }

  if earlier is some(index) { min(index, later else index) } else { later }
}

fn Layout.find_whole_difference_among(self, own: [SpelledSetting], at: Size) -> Size? {
  require 0 < at < @operand_count()
  claim match result {
    some(index) => @splits_at(at, index)
    none => every setting in own { not @splits_at(at, setting.option) }
  }

  var first: Size? = none
  for setting in own {
    invariant if first is some(index) { @splits_at(at, index) }

    index = setting.option
    if not @tool.options[index].goes_between_operands() and @differs(at, index) {
      first = min(index, first else index)
    }
  }

  first
}

spec fn Layout.splits_at(self, at: Int, index: Int) -> Bool {
  @tool.options.get(index) is some(option)
    and option.scope is :invocation | :after_operands
    and asked(@job, at - 1, option) != asked(@job, at, option)
}

// Whether operand `at` needs another setting of an option than the one before it.
fn Layout.differs(self, at: Size, option: Size) -> Bool {
  require 0 < at < @operand_count() and option < @tool.options.size

  spec described = @tool.options[option]
  spec before = asked(@job, at - 1, described)
  spec after = asked(@job, at, described)

  claim result == (before != after)

  proof transitions.compare_by_arguments(described, before, after)
  @wanted(at - 1, option) != @wanted(at, option)
}

// What depends on an invocation's last operand. The `:after_operands` options go between the two
// parts, so that the first trailing operand's sticky switches are just before it.
pub data Closing { resets: List<Text> = [], switches: List<Text> = [] }

// What has to follow operand `last`, if it's the last in its invocation.
pub fn Layout.closing(self, last: Size) -> Closing {
  require last < @operand_count()
  claim result.resets == arguments_of(@tool, @reset_pieces(last))
  claim result.switches == arguments_of(@tool, @closing_switch_pieces(last))

  proof if not @trailing.has_settings_at(0) {
    transitions.no_changes(@tool, @asked_left(last), @first_trailing(), @tool.options.size)
  }

  gap = @closing_gap(last)
  switches = if @trailing.has_settings_at(0) { @closing_switches(last, gap) } else { [] }
  Closing { resets: @closing_resets(last, gap), switches }
}

// A sticky option only needs a reset if there are trailing operands for it to apply to.
fn Layout.closing_resets(self, last: Size, gap: Gap) -> List<Text> {
  require last < @operand_count()
  proved require gap == @closing_gap(last)
  claim result == arguments_of(@tool, @reset_pieces(last))

  var arguments = List<Text>()
  for index, option in @tool.options {
    invariant arguments
      == arguments_of(@tool, transitions.changes(@tool, @asked_closed(last), @defaults(), index))

    // Most options have no reset, and this is the quickest way to pass over them.
    if not option.stays_in_force() { continue }
    if option.scope is :sticky(_) and @trailing.is_empty() { continue }
    if option.reset() is some(reset)
        and not @wanted(last, index).is_empty()
        and not gap.carries_over(option, index) {
      arguments.extend(reset)
    }
  }

  arguments
}

fn Layout.closing_switches(self, last: Size, gap: Gap) -> List<Text> {
  require last < @operand_count()
  proved require gap == @closing_gap(last)
  claim never panics
  claim result == arguments_of(@tool, @closing_switch_pieces(last))

  spec before = @asked_left(last)
  spec after = @first_trailing()
  gap.sticky_switches(@tool, proof_only(before), proof_only(after)) catch stuck {
    spec option = @tool.options[stuck.option]
    prove not @trailing.is_empty()
    prove @entries[last].can_be_undone(@tool, @job, last)
    prove not @entries[last].leaves_on(@job, last, option)
    prove can_change(option, before[stuck.option], after[stuck.option])
    panic("a job is refused if a setting can't be changed for its trailing operands")
  }
}

fn Layout.closing_gap(self, last: Size) -> Gap {
  require last < @operand_count()
  claim every index, option in @tool.options {
    result.carries_over(option, index) == @is_carried_over(last, option)
  }

  Gap {
    follows: :last_operand,
    before: @needs(last),
    after: @trailing.needs(0),
    // They only matter to a trailing operand's settings, so most jobs needn't look for them.
    has_last_options: @trailing.has_settings_at(0) and @has_last_options(last),
  }
}

// The `:after_operands` options of an invocation that starts at operand `from`.
pub fn Layout.last_options(self, from: Size) -> List<Text> {
  require from < @operand_count()
  claim result == arguments_of(@tool, @settings_pieces(:after_operands, from))

  @settings_in(:after_operands, from)
}

fn Layout.has_last_options(self, at: Size) -> Bool {
  require at < @operand_count()
  claim result == @asks_for_last_options(at)

  for index, option in @tool.options {
    if option.scope is :after_operands and not @wanted(at, index).is_empty() { return true }
  }

  false
}

// What follows the closing in every invocation.
pub fn Layout.ending(self) -> [Text] {
  claim result == arguments_of(@tool, @ending_pieces())

  @trailing.arguments
}

fn Layout.settings_in(self, scope: Scope, at: Size) -> List<Text> {
  require at < @operand_count()
  claim result == arguments_of(@tool, @settings_pieces(scope, at))

  var arguments = List<Text>()
  for index, option in @tool.options {
    invariant arguments
      == arguments_of(@tool, transitions.changes(@tool, @defaults(), @asked_in(scope, at), index))

    if option.scope == scope { arguments.extend(@wanted(at, index)) }
  }

  arguments
}

// The setting of an option that operand `at` needs.
fn Layout.wanted(self, at: Size, option: Size) -> [Text] {
  require at < @operand_count() and option < @tool.options.size

  spec described = @tool.options[option]
  spec values = spellings.asked(@job, at, described)

  claim spellings.suit(described, values) and result == spellings.switches(described, values)

  @needs(at).of(option)
}

fn Layout.needs(self, at: Size) -> Needs {
  require at < @operand_count()

  @entries[at].needs(@job_settings)
}

fn Entry.needs(self, job_settings: [SpelledSetting]) -> Needs {
  Needs { own: @settings, of_job: job_settings }
}

fn Entry.wanted(self, job_settings: [SpelledSetting], option: Size) -> [Text] {
  @needs(job_settings).of(option)
}
