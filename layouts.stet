// The order of an invocation's arguments, whatever its length. They are the tool's command, an
// opening, and a step for each operand.

import ./jobs { Job }
import ./operands { Spelled }
import ./refusals { Refusal }
import ./tools { Tool }

// A job that has been checked against its tool.
pub type Layout { pub readonly tool: Tool, entries: List<Entry> }

type Entry { operand: Spelled }

pub fn Layout.new(tool: Tool, job: Job) -> Layout fails Refusal {
  claim if succeeds { result.operand_count() == job.operands.size }

  tool.check()
  var entries = List<Entry>()
  for index, operand in job.operands {
    spelled = operands.spell(tool, operand.word) else fail Refusal.unsafe_operand(index)
    entries.push(Entry { operand: spelled })
  }

  Layout { tool, entries }
}

pub fn Layout.operand_count(self) -> Size { @entries.size }

pub fn Layout.opening(self) -> List<Text> {
  // The marker goes before every operand, and not just the first that needs it. A POSIX tool stops
  // looking for options at its first operand, so it would take a later marker for a file.
  if @tool.marker() is some(marker) { [marker] } else { [] }
}

pub fn Layout.step(self, at: Size) -> List<Text> {
  require at < @operand_count()

  @entries[at].operand.arguments()
}
