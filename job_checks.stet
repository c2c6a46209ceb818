// Checks a job against its tool, which is the only way to get a Layout.

part of layouts

spec fn Entry.stands_for(self, tool: Tool, operand: Operand) -> Bool {
  @operand.passes(tool, operand.word)
    and (if tool.operands is :introduced_by(_, _) { @operand is :as_value(_) })
    and settings.are_spelled(tool, operand.settings, @settings)
}

// The last leading operand needs the option, and it can't be changed for operand `at`.
spec fn inherits(job: Job, at: Int, option: Option) -> Bool {
  option.scope is :one_way
    and not can_change(
      option,
      asked_of_fixed(job.leading, job.leading.size - 1, option),
      asked(job, at, option),
    )
}

spec fn can_come_first(tool: Tool, job: Job, at: Int) -> Bool {
  opaque

  every option in tool.options { not inherits(job, at, option) }
}

// The entry is for operand `at`, whose setting can't be changed to the first trailing operand's.
spec fn Entry.leaves_on(self, job: Job, at: Int, option: Option) -> Bool {
  current = asked(job, at, option)
  next = asked_of_fixed(job.trailing, 0, option)
  if @operand is :after_marker(_) {
    option.scope is :sticky(_) | :one_way and current != next
  } else {
    option.scope is :one_way and not can_change(option, current, next)
  }
}

spec fn Entry.can_be_undone(self, tool: Tool, job: Job, at: Int) -> Bool {
  opaque

  every option in tool.options { not @leaves_on(job, at, option) }
}

spec fn is_last_marked(entries: [Entry], end: Int, last: Size?) -> Bool {
  require 0 <= end <= entries.size

  (if last is some(at) { at < end and entries[at].operand is :after_marker(_) })
    and every at in 0..end {
      if entries[at].operand is :after_marker(_) { last is some(marked) and at <= marked }
    }
}

pub fn Layout.new(tool: Tool, job: Job) -> Layout fails Refusal {
  claim if succeeds {
    result.operand_count() == job.operands.size and result.tool == tool and result.job == job
  }

  claim if succeeds and tool.always_prefixes_paths {
    tool.path_prefix is some(prefix) and not prefix.is_empty()
  }

  // A refusal names something that the job has, and that could be at fault.
  claim if fails refusal {
    match refusal {
      :bad_tool(_, _) => tool.check() fails
      :bad_setting(none, name, _) => any setting in job.settings { setting.option == name }
      :bad_setting(some(at), name, _) => job.operands.get(at) is some(operand)
        and any setting in operand.settings { setting.option == name }
      :bad_fixed_setting(_, _, _) => fixed_operands.blames_setting(refusal, job.leading)
        or fixed_operands.blames_setting(refusal, job.trailing)
      :unsafe_operand(at) =>
        job.operands.get(at) is some(operand) and not spellings.is_ordinary(tool, operand.word)
      :unsafe_fixed_operand(_) => any operand in job.leading + job.trailing {
        not spellings.is_ordinary(tool, operand.word)
      }
      :stays_on(at, name) => not job.trailing.is_empty()
        and job.operands.get(at) is some(operand)
        and any option in tool.options {
          option.name == name and not asked(job, at, option).is_empty() and match option.scope {
            :one_way => true
            :sticky(_) =>
              tool.operands is :after_marker(_) and not spellings.is_ordinary(tool, operand.word)
            else => false
          }
        }
      :bad_file_stem | :reserved_name(_) | :too_long(_) | :needs_split(_, _) => false
    }
  }

  tool.check()
  job_settings = settings.spell_all(tool, job.settings, none)
  leading = FixedOperands.new(tool, job.leading, :leading)
  trailing = FixedOperands.new(tool, job.trailing, :trailing)
  var entries = List<Entry>(), last_marked: Size? = none
  for index, operand in job.operands {
    invariant entries.size == index and is_last_marked(entries, index, last_marked)

    entry = Entry {
      operand: operands.spell(tool, operand.word) else fail Refusal.unsafe_operand(index),
      settings: settings.spell_all(tool, operand.settings, index),
      last_marked,
    }

    proof inherited_is_found(tool, job, index, entry, job_settings, leading)
    if job.leading.last() is some(last)
        and entry.find_inherited(tool, job_settings, leading) is some(option) {
      fail Refusal.bad_fixed_setting(last.word.contents(), tool.options[option].name, :stays_on)
    }

    proof left_on_is_found(tool, job, index, entry, job_settings, trailing)
    if job.trailing.first() is some(first)
        and entry.find_left_on(tool, job_settings, trailing) is some(option) {
      name = tool.options[option].name
      if entry.operand is :after_marker(_) and not trailing.wanted(0, option).is_empty() {
        fail Refusal.bad_fixed_setting(first.word.contents(), name, :follows_marker)
      }

      fail Refusal.stays_on(index, name)
    }

    if entry.operand is :after_marker(_) { last_marked = index }
    entries.push(entry)
  }

  if last_marked is not none { trailing.check_after_marker(tool, job.trailing) }
  Layout { tool, job_settings, leading, entries, trailing, job: proof_only(job) }
}

// An option that can't go from the last leading operand's setting to this operand's.
fn Entry.find_inherited(
  self,
  tool: Tool,
  job_settings: [SpelledSetting],
  leading: FixedOperands,
) -> Size? {
  for setting in try leading.settings.last() {
    index = setting.option
    option = tool.options[index]
    if option.scope is :one_way
        and changes.between(option, leading.last_wanted(index), @wanted(job_settings, index))
          is none {
      return index
    }
  }

  none
}

// The first option that can't go from this operand's setting to the first trailing operand's.
fn Entry.find_left_on(
  self,
  tool: Tool,
  job_settings: [SpelledSetting],
  trailing: FixedOperands,
) -> Size? {
  claim if result is some(index) { index < tool.options.size }

  is_marked = @operand is :after_marker(_)
  for index, option in tool.options {
    if option.scope is :one_way or (option.scope is :sticky(_) and is_marked) {
      current = @wanted(job_settings, index)
      next = trailing.wanted(0, index)
      if current != next and (is_marked or changes.between(option, current, next) is none) {
        return index
      }
    }
  }

  none
}
