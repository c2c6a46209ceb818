// Proves that a job's checks find just the settings that clash with its fixed operands'.

part of layouts

// The code compares an entry's arguments, which is the same as comparing the job's settings.
proof fn clash_shows(
  tool: Tool,
  job: Job,
  at: Int,
  entry: Entry,
  job_settings: [SpelledSetting],
  fixed: FixedOperands,
  given: [Operand],
  place: Int,
  index: Size,
) {
  require tool.is_coherent(), 0 <= at < job.operands.size, index < tool.options.size
  require settings.are_spelled(tool, job.settings, job_settings)
  require settings.are_spelled(tool, job.operands[at].settings, entry.settings)
  require fixed.stand_for(tool, given), tool.options[index].scope is :sticky(_) | :one_way

  // As in `wanted_is_asked`, a program that imports the package needs this, since `fixed.wanted`
  // takes 64 bits and a proof's numbers have no limit.
  require Int.min_value() <= place <= Int.max_value()

  spec option = tool.options[index]
  spec own = asked(job, at, option)
  spec other = asked_of_fixed(given, place, option)
  spec own_arguments = entry.wanted(job_settings, index)
  spec other_arguments = fixed.wanted(place, index)

  claim (own_arguments == other_arguments) == (own == other)
    and other_arguments.is_empty() == other.is_empty()
  claim (changes.between(option, own_arguments, other_arguments) is not none)
    == can_change(option, own, other)
  claim (changes.between(option, other_arguments, own_arguments) is not none)
    == can_change(option, other, own)

  fixed_operands.wanted_is_asked(fixed, tool, given, place, index)
  prove spellings.suit(option, own) and own_arguments == spellings.switches(option, own)
  transitions.compare_by_arguments(option, own, other)
  transitions.compare_by_arguments(option, other, own)
}

proof fn inherited_is_found(
  tool: Tool,
  job: Job,
  at: Int,
  entry: Entry,
  job_settings: [SpelledSetting],
  leading: FixedOperands,
) {
  require tool.is_coherent(), 0 <= at < job.operands.size, leading.stand_for(tool, job.leading)
  require settings.are_spelled(tool, job.settings, job_settings)
  require settings.are_spelled(tool, job.operands[at].settings, entry.settings)
  claim match entry.find_inherited(tool, job_settings, leading) {
    some(index) => tool.options.get(index) is some(option) and inherits(job, at, option)
    none => can_come_first(tool, job, at)
  }

  prove every index, option in tool.options {
    if option.scope is :one_way {
      (changes.between(option, leading.last_wanted(index), entry.wanted(job_settings, index))
          is none)
        == inherits(job, at, option)
    }
  } by {
    if option.scope is :one_way {
      clash_shows(
        tool,
        job,
        at,
        entry,
        job_settings,
        leading,
        job.leading,
        job.leading.size - 1,
        index,
      )
    }
  }
}

proof fn left_on_is_found(
  tool: Tool,
  job: Job,
  at: Int,
  entry: Entry,
  job_settings: [SpelledSetting],
  trailing: FixedOperands,
) {
  require tool.is_coherent(), 0 <= at < job.operands.size, trailing.stand_for(tool, job.trailing)
  require settings.are_spelled(tool, job.settings, job_settings)
  require settings.are_spelled(tool, job.operands[at].settings, entry.settings)
  claim match entry.find_left_on(tool, job_settings, trailing) {
    some(index) => tool.options.get(index) is some(option)
      and entry.leaves_on(job, at, option)
      and trailing.wanted(0, index).is_empty() == asked_of_fixed(job.trailing, 0, option).is_empty()
    none => entry.can_be_undone(tool, job, at)
  }

  prove every index, option in tool.options {
    if option.scope is :sticky(_) | :one_way {
      current = entry.wanted(job_settings, index)
      next = trailing.wanted(0, index)
      values = asked_of_fixed(job.trailing, 0, option)
      (current == next) == (asked(job, at, option) == values)
        and next.is_empty() == values.is_empty()
        and (changes.between(option, current, next) is not none)
          == can_change(option, asked(job, at, option), values)
    }
  } by {
    if option.scope is :sticky(_) | :one_way {
      clash_shows(tool, job, at, entry, job_settings, trailing, job.trailing, 0, index)
    }
  }
}
