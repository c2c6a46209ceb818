// Turns typed options and operands into argument lists for another program.
//
// Describe the program in a Tool and the work in a Job, and call `plan`. Nothing here runs a
// program or touches a file.

pub module

import ./invocations
import ./jobs
import ./layouts { Layout }
import ./limits
import ./lists
import ./options
import ./packing
import ./quoting
import ./readings
import ./refusals
import ./settings
import ./spellings
import ./stems
import ./tools

pub type Measure = limits.Measure

pub type Tool = tools.Tool
pub type OperandStyle = tools.OperandStyle
pub type Option = options.Option
pub type Kind = options.Kind
pub type Spelling = options.Spelling
pub type Scope = options.Scope
pub type FileSupport = tools.FileSupport
pub type FileSyntax = quoting.FileSyntax
pub type ListSupport = lists.ListSupport
pub type EntryEnding = lists.EntryEnding
pub type ListKind = lists.ListKind
pub type Job = jobs.Job
pub type Operand = jobs.Operand
pub type Word = jobs.Word
pub type Setting = settings.Setting
pub type Value = settings.Value
pub type Limit = limits.Limit
pub type Invocation = invocations.Invocation
pub type ArgumentFile = invocations.ArgumentFile
pub type Span = invocations.Span
pub type Refusal = refusals.Refusal
pub type ToolProblem = refusals.ToolProblem
pub type SettingProblem = refusals.SettingProblem
pub type Obstacle = refusals.Obstacle

// Returns the invocations that do `job`, in the order in which to run them. A job with no operands
// needs none.
pub fn plan(tool: Tool, job: Job, limit: Limit) -> List<Invocation> fails Refusal {
  claim if succeeds {
    invocations.cover(result.map(one => one.operands), 0, job.operands.size)
  }

  claim if succeeds {
    every invocation in result { limit.allows(invocation.arguments) }
  }

  claim if succeeds {
    every invocation in result {
      invocation.has_sound_files(tool) or invocation.has_sound_lists(tool)
    }
  }

  // The tool sees the operands in each range, as operands, with just their settings.
  claim if succeeds {
    every invocation in result { readings.does_as_asked(tool, job, invocation) }
  }

  // It takes no part of one for a file of more arguments.
  claim if succeeds {
    every operand in job.leading + job.operands + job.trailing {
      not spellings.has_unsafe_base_name(tool, operand.word)
    }
  }

  claim if succeeds and tool.always_prefixes_paths {
    tool.path_prefix is some(prefix) and not prefix.is_empty()
  }

  // No operand has a name that the stem could give a file, whether or not any is needed.
  claim if succeeds and job.file_stem is some(stem) {
    every operand in job.leading + job.operands + job.trailing {
      not spellings.is_reserved(tool, stem, operand.word.contents())
    }
  }

  // So saving a file never overwrites an operand of the same name.
  claim if succeeds {
    every invocation in result {
      every file in invocation.files { not spellings.has_operand_named(job, file.path) }
    }
  }

  claim if succeeds and job.is_indivisible { result.size <= 1 }

  claim if Layout.new(tool, job) fails refusal { fails reason and reason == refusal }

  // Once a job has passed its checks, it's only split, put in files or refused for its length where
  // a command line couldn't hold it.
  claim if succeeds and Layout.new(tool, job) returns layout {
    every invocation in result { packing.is_full(layout, limit, invocation) }
  }

  claim if fails refusal and Layout.new(tool, job) returns layout {
    match refusal {
      :too_long(at) => at < job.operands.size and not layout.fits(limit, at, at + 1)
      :needs_split(_, _) => job.is_indivisible and not layout.fits(limit, 0, job.operands.size)
      :bad_file_stem => job.file_stem is some(stem)
        and (not spellings.is_intact(tool, stem) or stems.misreads_a_list(tool, stem))
      :reserved_name(text) => job.file_stem is some(stem)
        and spellings.is_reserved(tool, stem, text)
        and any operand in job.leading + job.operands + job.trailing {
          operand.word.contents() == text
        }
      else => false
    }
  }

  claim terminates

  layout = Layout.new(tool, job)
  if job.file_stem is some(stem) { stems.check(tool, job, stem) }
  if job.operands.is_empty() { return [] }
  if job.is_indivisible {
    whole = packing.fill_whole(layout, limit, job.file_stem)
    proof stems.files_spare_operands(tool, job, whole.files)
    return [whole]
  }

  var planned = List<Invocation>(), from = 0, file_count = 0
  while from < job.operands.size {
    decreases job.operands.size - from

    filled =
      packing.fill(layout, limit, from, job.file_stem, file_count) else fail Refusal.too_long(from)
    from = filled.invocation.operands.to
    proof stems.files_spare_operands(tool, job, filled.invocation.files)
    file_count += filled.invocation.files.size
    planned.push(take filled.invocation)
  }

  planned
}
