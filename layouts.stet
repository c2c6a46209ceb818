// The order of an invocation's arguments, whatever its length. They are the tool's command, an
// opening, a step for each operand, a closing around the last options, and an ending.
// job_checks.stet has already refused any job that can't be written in that way.

part job_checks, outlines, proofs/fitting, proofs/job_checks, proofs/outlines, proofs/reading_lists

import ./changes
import ./fixed_operands { FixedOperands, Side }
import ./invocations { Span }
import ./jobs { Job, Operand }
import ./limits { Limit }
import ./lists { ListSupport }
import ./operands { Spelled }
import ./options { Option, Scope }
import ./pieces { OperandList, Piece, arguments_of }
import ./readings { Reading, Seen, SeenList }
import ./refusals { Obstacle, Refusal }
import ./settings { SpelledSetting, lookup }
import ./spellings { Values, asked, asked_of_fixed }
import ./tools { Tool }
import ./transitions { all_changes, can_change }

// A job that has been checked against its tool. An entry holds only its operand's own settings, so
// that a long list in the job's isn't copied or compared for each operand.
pub type Layout {
  pub readonly tool: Tool,
  job_settings: List<SpelledSetting>,
  leading: FixedOperands,
  entries: List<Entry>,
  trailing: FixedOperands,
  pub readonly job: ProofOnly<Job>,
}
  claim @tool.is_coherent() and @tool.suits_its_lists()
  claim settings.are_spelled(@tool, @job.settings, @job_settings)
  claim @leading.stand_for(@tool, @job.leading)
    and @leading.are_written(@tool, @job.leading, :leading)
  claim @trailing.stand_for(@tool, @job.trailing)
    and @trailing.are_written(@tool, @job.trailing, :trailing)
  claim @entries.size == @job.operands.size
    and every at, entry in @entries { entry.stands_for(@tool, @job.operands[at]) }
  claim every at, entry in @entries { is_last_marked(@entries, at, entry.last_marked) }
  claim every at in 0..@entries.size { can_come_first(@tool, @job, at) }
  claim @trailing.is_empty() or every at, entry in @entries { entry.can_be_undone(@tool, @job, at) }
  claim if (any entry in @entries { entry.operand is :after_marker(_) }) {
    fixed_operands.need_no_switches(@tool, @job.trailing)
  }

type Entry {
  operand: Spelled,
  settings: List<SpelledSetting>,
  // The last of the operands before this one that needs the marker.
  last_marked: Size?,
}

pub fn Layout.operand_count(self) -> Size { @entries.size }

pub fn Layout.has_fixed_operands(self) -> Bool {
  not (@leading.is_empty() and @trailing.is_empty())
}

// What follows the command in an invocation that starts at operand `from`.
pub fn Layout.opening(self, from: Size) -> List<Text> {
  require from < @operand_count()
  claim result == arguments_of(@tool, @opening_pieces(from))

  var arguments = @settings_in(:invocation, from)
  if @tool.has_early_marker() and @tool.marker() is some(marker) { arguments.push(marker) }
  arguments + @leading.arguments
}

// The same for an invocation with lists, which never has a marker.
pub fn Layout.unmarked_opening(self, from: Size) -> List<Text> {
  require from < @operand_count()
  claim result == arguments_of(@tool, @unmarked_opening_pieces(from))

  @settings_in(:invocation, from) + @leading.arguments
}

// The arguments that add operand `at` to an invocation that has those in `from..at`.
pub fn Layout.step(self, from: Size, at: Size) -> List<Text> fails Obstacle {
  require from <= at < @operand_count()
  claim succeeds == @can_join(from, at)
  claim if succeeds { result == arguments_of(@tool, @step_pieces(from, at)) }

  var arguments = @lead_in(from, at)
  arguments.append(@operand_arguments(at))
  arguments
}

pub fn Layout.operand_arguments(self, at: Size) -> List<Text> {
  require at < @operand_count()

  @entries[at].operand.arguments()
}

// What a list would have for operand `at`, or none if it has to be on a command line.
pub fn Layout.list_entry(self, support: ListSupport, at: Size) -> Str? {
  require at < @operand_count()
  claim if result is some(text) { text == @operand_text(at) and @can_list(support, at) }

  proof transitions.changes_show(
    @tool,
    @defaults(),
    @asked_in(:next_operand, at),
    @tool.options.size,
  )
  text = @entries[at].operand.unswitched(@tool)
  if @tool.is_stream(text) or not support.holds(text) { return none }
  if @settings_in(:next_operand, at).is_empty() { text } else { none }
}

// The part of a step that comes before its operand.
pub fn Layout.lead_in(self, from: Size, at: Size) -> List<Text> fails Obstacle {
  require from <= at < @operand_count()
  claim succeeds == @can_join(from, at)
  claim if succeeds { result == arguments_of(@tool, @lead_in_pieces(from, at)) }

  spec before = @sticky_before(from, at)
  spec after = @asked_sticky(at)
  var arguments = if at == from { @first_switches(at) } else { @later_switches(at) }

  // These come last, so that nothing is between them and their operand.
  arguments.append(@settings_in(:next_operand, at))

  proof transitions.changes_show(@tool, before, after, @tool.options.size)
  proof transitions.changes_show(
    @tool,
    @defaults(),
    @asked_in(:next_operand, at),
    @tool.options.size,
  )

  entry = @entries[at]
  if @tool.has_early_marker() or (entry.last_marked is some(marked) and marked >= from) {
    if not arguments.is_empty() { fail Obstacle.marker }
  } else if entry.operand is :after_marker(_) and @tool.marker() is some(marker) {
    arguments.push(marker)
  }

  arguments
}

// What gives operand `at` its sticky settings, if it's the first in its invocation.
fn Layout.first_switches(self, at: Size) -> List<Text> {
  require at < @operand_count()

  spec before = @sticky_before(at, at)
  spec after = @asked_sticky(at)

  claim never panics
  claim result == arguments_of(@tool, all_changes(@tool, before, after))

  var arguments = List<Text>()
  for index, option in @tool.options {
    invariant arguments == arguments_of(@tool, transitions.changes(@tool, before, after, index))

    if option.scope is not :sticky(_) | :bracketed(_) | :one_way { continue }
    proof {
      fixed_operands.wanted_is_asked(@leading, @tool, @job.leading, @job.leading.size - 1, index)
      prove spellings.suit(option, after[index])
        and @wanted(at, index) == spellings.switches(option, after[index])
      prove can_come_first(@tool, @job, at)
      prove not inherits(@job, at, option)
      prove can_change(option, before[index], after[index])
      transitions.compare_by_arguments(option, before[index], after[index])
    }

    current = @leading.last_wanted(index)
    if current.is_empty() {
      arguments.extend(@wanted(at, index))
    } else {
      change = changes.between(option, current, @wanted(at, index))
        else panic("a job is refused if a leading operand's setting can't be undone")
      change.write(option, edit arguments)
    }
  }

  arguments
}

// The same for an operand that follows another of the job's.
fn Layout.later_switches(self, at: Size) -> List<Text> fails Obstacle {
  require 0 < at < @operand_count()

  spec before = @asked_sticky(at - 1)
  spec after = @asked_sticky(at)

  claim succeeds == every option in @tool.options {
    match option.scope {
      :invocation | :after_operands => asked(@job, at - 1, option) == asked(@job, at, option)
      :sticky(_) | :bracketed(_) | :one_way =>
        can_change(option, asked(@job, at - 1, option), asked(@job, at, option))
      :next_operand => true
    }
  }

  claim if succeeds {
    result == arguments_of(@tool, all_changes(@tool, before, after))
  }

  var arguments = List<Text>()
  proof if before == after {
    transitions.no_changes(@tool, before, after, @tool.options.size)
  }

  if @entries[at - 1].settings.is_empty() and @entries[at].settings.is_empty() { return arguments }
  for index, option in @tool.options {
    invariant arguments == arguments_of(@tool, transitions.changes(@tool, before, after, index))
    invariant every done in 0..index {
      one = @tool.options[done]
      can_change(one, before[done], after[done])
        and if one.scope is :invocation | :after_operands {
          asked(@job, at - 1, one) == asked(@job, at, one)
        }
    }

    proof transitions.compare_by_arguments(
      option,
      asked(@job, at - 1, option),
      asked(@job, at, option),
    )

    match option.scope {
      :invocation | :after_operands => {
        if @differ(at - 1, at, index) { fail Obstacle.setting(option.name) }
      }
      :sticky(_) | :bracketed(_) | :one_way => {
        if @differ(at - 1, at, index) {
          change = changes.between(option, @wanted(at - 1, index), @wanted(at, index))
            else fail Obstacle.setting(option.name)
          change.write(option, edit arguments)
        }
      }
      :next_operand => {}
    }
  }

  arguments
}

// What depends on an invocation's last operand. The `:after_operands` options go between the two
// parts, so that the first trailing operand's sticky switches are just before it.
pub data Closing { resets: List<Text> = [], switches: List<Text> = [] }

// What has to follow operand `last`, if it's the last in its invocation.
pub fn Layout.closing(self, last: Size) -> Closing {
  require last < @operand_count()
  claim result.resets == arguments_of(@tool, @reset_pieces(last))
  claim result.switches == arguments_of(@tool, @closing_switch_pieces(last))

  proof if not @trailing.has_settings_at(0) {
    transitions.no_changes(@tool, @asked_left(last), @first_trailing(), @tool.options.size)
  }

  switches = if @trailing.has_settings_at(0) { @closing_switches(last) } else { [] }
  Closing { resets: @closing_resets(last), switches }
}

// A sticky option only needs a reset if there are trailing operands for it to apply to.
fn Layout.closing_resets(self, last: Size) -> List<Text> {
  require last < @operand_count()
  claim result == arguments_of(@tool, @reset_pieces(last))

  var arguments = List<Text>()
  for index, option in @tool.options {
    invariant arguments
      == arguments_of(@tool, transitions.changes(@tool, @asked_closed(last), @defaults(), index))

    if option.scope is :sticky(_) and @trailing.is_empty() { continue }
    if option.reset() is some(reset)
        and not @wanted(last, index).is_empty()
        and not @carries_over(last, index) {
      arguments.extend(reset)
    }
  }

  arguments
}

fn Layout.closing_switches(self, last: Size) -> List<Text> {
  require last < @operand_count()
  claim never panics
  claim result == arguments_of(@tool, @closing_switch_pieces(last))

  spec before = @asked_left(last)
  spec after = @first_trailing()
  var arguments = List<Text>()
  for index, option in @tool.options {
    invariant arguments == arguments_of(@tool, transitions.changes(@tool, before, after, index))

    proof fixed_operands.wanted_is_asked(@trailing, @tool, @job.trailing, 0, index)
    next = @trailing.wanted(0, index)
    if next.is_empty() or option.scope is :next_operand { continue }
    proof {
      prove spellings.suit(option, asked(@job, last, option))
        and @wanted(last, index) == spellings.switches(option, asked(@job, last, option))
      prove @entries[last].can_be_undone(@tool, @job, last)
      prove not @entries[last].leaves_on(@job, last, option)
      prove can_change(option, before[index], after[index])
      transitions.compare_by_arguments(option, before[index], after[index])
    }

    current = if @carries_over(last, index) { @wanted(last, index) } else { [] }
    change = changes.between(option, current, next)
      else panic("a job is refused if a setting can't be changed for its trailing operands")
    change.write(option, edit arguments)
  }

  arguments
}

// Whether an option is left as operand `last` has it, because the first trailing operand sets it
// too. A bracketed one would apply to what the last options add, as it would to ld's libraries.
fn Layout.carries_over(self, last: Size, option: Size) -> Bool {
  require last < @operand_count() and option < @tool.options.size
  claim result == @is_carried_over(last, @tool.options[option])

  proof fixed_operands.wanted_is_asked(@trailing, @tool, @job.trailing, 0, option)
  not @trailing.wanted(0, option).is_empty()
    and not (@tool.options[option].scope is :bracketed(_) and @has_last_options(last))
}

// The `:after_operands` options of an invocation that starts at operand `from`.
pub fn Layout.last_options(self, from: Size) -> List<Text> {
  require from < @operand_count()
  claim result == arguments_of(@tool, @settings_pieces(:after_operands, from))

  @settings_in(:after_operands, from)
}

fn Layout.has_last_options(self, at: Size) -> Bool {
  require at < @operand_count()
  claim result == @asks_for_last_options(at)

  for index, option in @tool.options {
    if option.scope is :after_operands and not @wanted(at, index).is_empty() { return true }
  }

  false
}

// What follows the closing in every invocation.
pub fn Layout.ending(self) -> [Text] {
  claim result == arguments_of(@tool, @ending_pieces())

  @trailing.arguments
}

fn Layout.settings_in(self, scope: Scope, at: Size) -> List<Text> {
  require at < @operand_count()
  claim result == arguments_of(@tool, @settings_pieces(scope, at))

  var arguments = List<Text>()
  for index, option in @tool.options {
    invariant arguments
      == arguments_of(@tool, transitions.changes(@tool, @defaults(), @asked_in(scope, at), index))

    if option.scope == scope { arguments.extend(@wanted(at, index)) }
  }

  arguments
}

// The setting of an option that operand `at` needs.
fn Layout.wanted(self, at: Size, option: Size) -> [Text] {
  require at < @operand_count() and option < @tool.options.size

  spec described = @tool.options[option]
  spec values = spellings.asked(@job, at, described)

  claim spellings.suit(described, values) and result == spellings.switches(described, values)

  @entries[at].wanted(@job_settings, option)
}

fn Entry.wanted(self, job_settings: [SpelledSetting], option: Size) -> [Text] {
  lookup(@settings, option) else lookup(job_settings, option) else []
}

fn Layout.differ(self, one: Size, other: Size, option: Size) -> Bool {
  require one < @operand_count() and other < @operand_count() and option < @tool.options.size
  claim result == (@wanted(one, option) != @wanted(other, option))

  both_use_the_jobs = lookup(@entries[one].settings, option) is none
    and lookup(@entries[other].settings, option) is none
  not both_use_the_jobs and @wanted(one, option) != @wanted(other, option)
}
