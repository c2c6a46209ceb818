// Proves that the tool reads an operand in a list as it would on a command line.

part of layouts

// The tool reads such lists, and the job may use them.
pub spec fn Layout.may_use(self, support: ListSupport) -> Bool {
  @tool.operand_lists == support
    and if support.kind is :sole { @job.leading.is_empty() and @job.trailing.is_empty() }
}

// No marker comes between the operands of a tool that reads lists.
proof fn lead_in_is_switches(layout: Layout, from: Int, at: Int) {
  require 0 <= from <= at < layout.operand_count(), layout.tool.operand_lists is not none
  claim layout.lead_in_pieces(from, at)
    == all_changes(layout.tool, layout.sticky_before(from, at), layout.asked_sticky(at))
      + layout.settings_pieces(:next_operand, at)
}

// A lead-in that takes no arguments has no pieces, and nothing comes between those of a sole list.
pub proof fn lead_in_shows(layout: Layout, support: ListSupport, from: Int, at: Int) {
  require 0 <= from <= at < layout.operand_count(),
    layout.may_use(support),
    layout.can_join(from, at)
  claim if support.kind is :sole
      or arguments_of(layout.tool, layout.lead_in_pieces(from, at)).is_empty() {
    layout.lead_in_pieces(from, at).is_empty()
  }

  tool = layout.tool
  count = tool.options.size
  transitions.changes_show(tool, layout.sticky_before(from, at), layout.asked_sticky(at), count)
  transitions.changes_show(tool, layout.defaults(), layout.asked_in(:next_operand, at), count)
  if support.kind is :sole or arguments_of(tool, layout.lead_in_pieces(from, at)).is_empty() {
    transitions.no_changes(tool, layout.sticky_before(from, at), layout.asked_sticky(at), count)
  }
}

pub proof fn read_unlisted(
  layout: Layout,
  support: ListSupport,
  reading: Reading,
  from: Int,
  at: Int,
) {
  require 0 <= from <= at < layout.operand_count(), layout.can_share(from, at + 1)
  require layout.may_use(support), support.kind is :positional
  require layout.has_read(reading, from, at, false)

  spec next = reading.after_all(layout.tool, layout.step_pieces(from, at))

  claim layout.has_read(next, from, at + 1, false) and next.lists == reading.lists

  read_step(layout, reading, from, at)
}

// After its lead-in, an entry is all that an operand needs.
proof fn read_entry(layout: Layout, support: ListSupport, reading: Reading, from: Int, at: Int) {
  require 0 <= from <= at < layout.operand_count(), layout.can_share(from, at + 1)
  require layout.may_use(support), layout.can_list(support, at)
  require layout.has_read(reading, from, at, false)

  spec tool = layout.tool
  spec in_force = layout.in_force_after(from, at + 1)
  spec seen = Seen { text: layout.operand_text(at), is_value: true, in_force }

  claim reading.after_all(tool, layout.lead_in_pieces(from, at)) == Reading { ..reading, in_force }
  claim every next: Reading {
    if next
        == Reading { ..reading, in_force, operands: reading.operands + [seen], lists: next.lists } {
      layout.has_read(next, from, at + 1, false)
    }
  }

  lead_in_is_switches(layout, from, at)
  read_switches(layout, reading, from, at)
  whole_settings_agree(layout, from, at + 1)
}

pub proof fn read_new_list(
  layout: Layout,
  support: ListSupport,
  reading: Reading,
  from: Int,
  at: Int,
  list: OperandList,
) {
  require 0 <= from <= at < layout.operand_count(), layout.can_share(from, at + 1)
  require layout.may_use(support), layout.can_list(support, at)
  require layout.has_read(reading, from, at, false)
  require list.entries == [layout.operand_text(at)], list.is_first == reading.lists.is_empty()
  require spellings.names_list(layout.tool, support, list.path)

  spec tool = layout.tool
  spec next = reading.after_all(tool, layout.lead_in_pieces(from, at) + [:list(list)])

  claim layout.has_read(next, from, at + 1, false)
  claim next.lists
    == reading.lists
      + [SeenList { path: list.path, entries: list.entries, start: reading.operands.size }]

  read_entry(layout, support, reading, from, at)
}

// `earlier` is the reading before the list.
pub proof fn read_longer_list(
  layout: Layout,
  support: ListSupport,
  earlier: Reading,
  from: Int,
  at: Int,
  list: OperandList,
) {
  require 0 <= from <= at < layout.operand_count(), layout.can_share(from, at + 1)
  require layout.may_use(support), layout.can_list(support, at)
  require layout.has_read(earlier.after(layout.tool, :list(list)), from, at, false)
  require layout.lead_in_pieces(from, at).is_empty()

  spec tool = layout.tool
  spec reading = earlier.after(tool, :list(list))
  spec entries = list.entries + [layout.operand_text(at)]
  spec next = earlier.after(tool, :list(OperandList { ..list, entries }))
  spec start = earlier.operands.size

  claim layout.has_read(next, from, at + 1, false)
  claim reading.lists
    == earlier.lists + [SeenList { path: list.path, entries: list.entries, start }]
  claim next.lists == earlier.lists + [SeenList { path: list.path, entries, start }]

  read_entry(layout, support, reading, from, at)
}
