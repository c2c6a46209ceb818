// The pieces that take each of a tool's options from one setting to another. Only proofs use this.

import ./options { Option }
import ./pieces { Piece, arguments_of }
import ./spellings { Values, suit, switches }
import ./tools { Tool }

pub spec fn defaults(tool: Tool) -> [Values] { tool.options.map(_ => []) }

// Whether writing more values is enough to get from `before` to `after`.
pub spec fn needs_no_reset(option: Option, before: Values, after: Values) -> Bool {
  if option.takes is :list { before.is_prefix_of(after) } else { not after.is_empty() }
}

pub spec fn can_change(option: Option, before: Values, after: Values) -> Bool {
  before == after
    or needs_no_reset(option, before, after)
    or option.scope is :sticky(_) | :bracketed(_)
}

pub spec fn change(option: Option, index: Int, before: Values, after: Values) -> [Piece] {
  if before == after { return [] }
  if not needs_no_reset(option, before, after) { return [:reset(index), :switches(index, after)] }
  [:switches(index, if option.takes is :list { after[before.size..] } else { after })]
}

// The changes of the first `count` options. Each list has a setting for every option.
pub spec fn changes(tool: Tool, before: [Values], after: [Values], count: Int) -> [Piece] {
  require count <= tool.options.size and before.size == after.size == tool.options.size
  claim pieces.operand_count(result) == 0

  if count <= 0 { return [] }
  last = count - 1
  changes(tool, before, after, last) + change(tool.options[last], last, before[last], after[last])
}

pub spec fn all_changes(tool: Tool, before: [Values], after: [Values]) -> [Piece] {
  require before.size == after.size == tool.options.size

  changes(tool, before, after, tool.options.size)
}

// The code compares settings by their arguments, which is the same as by their values.
pub proof fn compare_by_arguments(option: Option, before: Values, after: Values) {
  require suit(option, before), suit(option, after)
  claim switches(option, after).is_empty() == after.is_empty()
  claim (switches(option, before) == switches(option, after)) == (before == after)
  claim switches(option, before).is_prefix_of(switches(option, after)) == before.is_prefix_of(after)
  claim if before.is_prefix_of(after) {
    switches(option, after) == switches(option, before) + switches(option, after[before.size..])
  }

  decreases before.size

  if not before.is_empty() and not after.is_empty() {
    compare_by_arguments(option, before[1..], after[1..])
  }
}

// A change takes arguments just if something changes.
pub proof fn changes_show(tool: Tool, before: [Values], after: [Values], count: Int) {
  require tool.is_coherent(), 0 <= count <= tool.options.size
  require before.size == after.size == tool.options.size
  require every index in 0..count { can_change(tool.options[index], before[index], after[index]) }
  claim arguments_of(tool, changes(tool, before, after, count)).is_empty()
    == every index in 0..count { before[index] == after[index] }

  if count > 0 { changes_show(tool, before, after, count - 1) }
}

// Settings that are the same take no pieces.
pub proof fn no_changes(tool: Tool, before: [Values], after: [Values], count: Int) {
  require 0 <= count <= tool.options.size, before.size == after.size == tool.options.size
  require every index in 0..count { before[index] == after[index] }
  claim changes(tool, before, after, count).is_empty()

  if count > 0 { no_changes(tool, before, after, count - 1) }
}
