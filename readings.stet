// What the tool makes of an invocation, and what it means for that to be as the job asked. Only
// claims use this, and it shares no code with what they judge.

import ./invocations { ArgumentFile, Invocation, Span }
import ./jobs { Job, Operand }
import ./lists { ListSupport }
import ./pieces { OperandList, Piece }
import ./spellings { Values }
import ./tools { Tool }

// An operand, and each option's values when the tool came to it.
pub spec data Seen { text: List<u8>, is_value: Bool, in_force: List<Values> }

// A list that the tool has read, after `start` other operands.
pub spec data SeenList { path: List<u8>, entries: List<List<u8>>, start: Int }

// The state of the tool's parser.
pub spec data Reading {
  in_force: List<Values>,
  operands: List<Seen> = [],
  lists: List<SeenList> = [],
  options_ended: Bool = false,
  // The tool has taken some piece for something else.
  is_misread: Bool = false,
}

pub spec fn start(tool: Tool) -> Reading { Reading { in_force: tool.options.map(_ => []) } }

pub spec fn Reading.after_all(self, tool: Tool, pieces: [Piece]) -> Reading {
  last = pieces.last() else return self
  @after_all(tool, pieces[..pieces.size - 1]).after(tool, last)
}

pub spec fn Reading.after(self, tool: Tool, piece: Piece) -> Reading {
  if @misreads(tool, piece) { return Reading { ..self, is_misread: true } }
  match piece {
    :switches(index, values) => {
      // A list's values add up, and any other value replaces the last.
      adds_up = tool.options[index].takes is :list or values.is_empty()
      @with_values(index, if adds_up { @in_force[index] + values } else { values })
    }
    :reset(index) => @with_values(index, [])
    :marker => Reading { ..self, options_ended: true }
    :operand(text) => @with_operand(tool, text, false)
    :operand_value(text) => @with_operand(tool, text, true)
    :list(list) => @with_list(list)
  }
}

pub spec fn Reading.misreads(self, tool: Tool, piece: Piece) -> Bool {
  if @in_force.size != tool.options.size { return true }
  is_intact = every argument in piece.arguments(tool) { spellings.is_intact(tool, argument) }
  match piece {
    :switches(index, _) => @options_ended or tool.options.get(index) is none
    :reset(index) => @options_ended
      or not (tool.options.get(index) is some(option)
        and option.scope is :sticky(_) | :bracketed(_))
    :marker => {
      // A tool with no options between its operands may stop looking for them at the first.
      is_too_late = not @operands.is_empty()
        and every option in tool.options { option.scope is :invocation | :after_operands }
      @options_ended or is_too_late or tool.operands is not :after_marker(_)
    }
    :operand(text) =>
      not is_intact or (spellings.looks_like_option(tool, text) and not @options_ended)
    :operand_value(_) =>
      not is_intact or tool.operands is not :escaped_by(_, _) | :introduced_by(_, _)
    :list(list) => @options_ended or not @can_read(tool, list)
  }
}

// An option for the next operand could be taken to apply to a list's first entry, or to all.
spec fn Reading.can_read(self, tool: Tool, list: OperandList) -> Bool {
  require @in_force.size == tool.options.size

  support = tool.operand_lists else return false
  spellings.names_list(tool, support, list.path)
    and list.is_first == @lists.is_empty()
    and (every entry in list.entries { spellings.is_entry(tool, support, entry) })
    and every index, option in tool.options {
      if option.scope is :next_operand { @in_force[index].is_empty() }
    }
}

// An entry has the same role as the value of the tool's option for operands.
spec fn Reading.with_list(self, list: OperandList) -> Reading {
  seen = list.entries.map(text => Seen { text, is_value: true, in_force: @in_force })
  seen_list = SeenList { path: list.path, entries: list.entries, start: @operands.size }
  Reading { ..self, operands: @operands + seen, lists: @lists + [seen_list] }
}

spec fn Reading.with_values(self, index: Int, values: Values) -> Reading {
  require 0 <= index < @in_force.size

  Reading { ..self, in_force: @in_force.with_item_at(index, values) }
}

// An operand uses up the options that only apply to the next one.
spec fn Reading.with_operand(self, tool: Tool, text: [u8], is_value: Bool) -> Reading {
  require @in_force.size == tool.options.size

  in_force = range_list(0, @in_force.size).map(index => {
    if tool.options[index].scope is :next_operand { [] } else { @in_force[index] }
  })

  Reading { ..self, in_force, operands: @operands + [Seen { text, is_value, in_force: @in_force }] }
}

// The tool has seen the job's operands in `span` between its fixed ones, and no others. Each had
// just the settings that the job asks for, and nothing is left on that has to be reset.
pub spec fn Reading.is_as_asked(self, tool: Tool, job: Job, span: Span) -> Bool {
  first = job.leading.size
  end = first + span.to - span.from
  not @is_misread
    and span.from <= span.to <= job.operands.size
    and @operands.size == end + job.trailing.size
    and @in_force.size == tool.options.size
    and are_fixed(tool, @operands[..first], job.leading)
    and are_fixed(tool, @operands[end..], job.trailing)
    and (every at in span.from..span.to {
      @operands[first + at - span.from].is_operand(tool, job, at)
    })
    and every index, option in tool.options {
      match option.scope {
        :invocation | :after_operands => every at in span.from..span.to {
          @in_force[index] == spellings.asked(job, at, option)
        }
        :bracketed(_) | :next_operand => @in_force[index].is_empty()
        :sticky(_) | :one_way => true
      }
    }
}

// It's the job's operand `at`, with its settings, apart from those that have to come after it.
pub spec fn Seen.is_operand(self, tool: Tool, job: Job, at: Int) -> Bool {
  operand = job.operands.get(at) else return false
  spellings.names(tool, @text, operand.word)
    and (if tool.operands is :introduced_by(_, _) { @is_value })
    and @in_force == tool.options.map(option => {
      if option.scope is :after_operands { [] } else { spellings.asked(job, at, option) }
    })
}

// They're the fixed operands. Of the options that go between operands, each had just its own
// settings, and it asked for no others.
pub spec fn are_fixed(tool: Tool, seen: [Seen], fixed: [Operand]) -> Bool {
  seen.size == fixed.size and every at, one in seen { one.is_fixed(tool, fixed, at) }
}

pub spec fn Seen.is_fixed(self, tool: Tool, fixed: [Operand], at: Int) -> Bool {
  operand = fixed.get(at) else return false
  spellings.names(tool, @text, operand.word)
    and (if tool.operands is :introduced_by(_, _) { not @is_value })
    and spellings.sets_no_whole_option(tool, operand)
    and @in_force.size == tool.options.size
    and every index, option in tool.options {
      option.scope is :invocation | :after_operands
        or @in_force[index] == spellings.asked_of_fixed(fixed, at, option)
    }
}

// An invocation's pieces, in a part for each of its argument files.
pub spec data Division { parts: List<List<Piece>> }

// The invocation is made of pieces that the tool reads as the job asked, and has nothing else.
pub spec fn does_as_asked(tool: Tool, job: Job, invocation: Invocation) -> Bool {
  any division: Division { division.explains(tool, job, invocation) }
}

pub spec fn Division.explains(self, tool: Tool, job: Job, invocation: Invocation) -> Bool {
  all = @parts.flat_map(part => part)
  reading = start(tool).after_all(tool, all)
  is_on_command_line = invocation.arguments == tool.command + pieces.arguments_of(tool, all)
  is_written = if not reading.lists.is_empty() {
    is_on_command_line and reading.has_lists_of(tool, job, invocation)
  } else if invocation.files.is_empty() {
    is_on_command_line
  } else {
    @is_in_files(tool, job, invocation) and invocation.has_sound_files(tool)
  }

  is_written and reading.is_as_asked(tool, job, invocation.operands)
}

// The invocation's files are the lists that the tool has read. A sole list had all of the operands.
pub spec fn Reading.has_lists_of(self, tool: Tool, job: Job, invocation: Invocation) -> Bool {
  support = tool.operand_lists else return false
  are_saved(support, @lists, invocation.files, invocation.operands.from - job.leading.size)
    and invocation.has_sound_lists(tool)
    and if support.kind is :sole { job.leading.is_empty() and job.trailing.is_empty() }
}

// Each file has the path and the entries of the list in the same place, and its range says which
// operands those are. The tool's operand `n` is the job's `n + offset`.
pub spec fn are_saved(
  support: ListSupport,
  lists: [SeenList],
  files: [ArgumentFile],
  offset: Int,
) -> Bool {
  lists.size == files.size
    and every at, file in files { lists[at].is_saved_as(support, file, offset) }
}

pub spec fn SeenList.is_saved_as(
  self,
  support: ListSupport,
  file: ArgumentFile,
  offset: Int,
) -> Bool {
  file.path == @path
    and file.contents == spellings.listed(support, @entries)
    and file.operands.from == @start + offset
    and file.operands.to == @start + @entries.size + offset
}

// The command line only names the files. Each has its part, with as many operands as its range
// says. The fixed operands are in the first and the last.
spec fn Division.is_in_files(self, tool: Tool, job: Job, invocation: Invocation) -> Bool {
  support = tool.argument_files else return false
  files = invocation.files
  invocation.arguments == tool.command + files.map(file => support.prefix + file.path)
    and @parts.size == files.size
    and every at, file in files {
      leading = if at == 0 { job.leading.size } else { 0 }
      trailing = if at == files.size - 1 { job.trailing.size } else { 0 }
      pieces.are_in_file(tool, support.syntax, @parts[at], file.contents)
        and pieces.operand_count(@parts[at])
          == leading + file.operands.to - file.operands.from + trailing
    }
}
