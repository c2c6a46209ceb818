// Proves that lists are saved as the tool reads them, and so do what the job asked.

part of listings

// The tool has read the operands in `from..to` from `written`, whose lists are `files`.
spec fn is_listed(
  layout: Layout,
  support: ListSupport,
  written: [Piece],
  files: [ArgumentFile],
  from: Int,
  to: Int,
) -> Bool {
  opaque

  require 0 <= from <= to <= layout.operand_count()

  reading = readings.start(layout.tool).after_all(layout.tool, written)
  layout.has_read(reading, from, to, false)
    and readings.are_saved(support, reading.lists, files, from - layout.job.leading.size)
    and invocations.are_among(files, from, to)
    and (if is_open(files, to) { written.last() is some(:list(_)) })
    and if support.kind is :sole and to > from {
      files.size == 1 and files[0].operands.from == from and files[0].operands.to == to
    }
}

// The last list has the operand before `at`.
spec fn is_open(files: [ArgumentFile], at: Int) -> Bool {
  files.last() is some(last) and last.operands.to == at
}

spec fn new_list_pieces(layout: Layout, is_first: Bool, path: [u8], from: Int, at: Int) -> [Piece] {
  require 0 <= from <= at < layout.operand_count()

  layout.lead_in_pieces(from, at)
    + [:list(OperandList { path, entries: [layout.operand_text(at)], is_first })]
}

// Adds an entry to the list that ends `written`.
spec fn with_entry(written: [Piece], entry: [u8]) -> [Piece] {
  some(:list(list)) = written.last() else return written
  written[..written.size - 1] + [:list(OperandList { ..list, entries: list.entries + [entry] })]
}

proof fn listing_starts(layout: Layout, support: ListSupport, from: Int) {
  require 0 <= from < layout.operand_count(), layout.may_use(support)
  claim is_listed(layout, support, layout.opening_pieces(from, is_marked: false), [], from, from)

  layouts.read_opening(layout, from, is_marked: false)
}

// Operand `at` keeps its place on the command line.
proof fn listing_passes(
  layout: Layout,
  support: ListSupport,
  written: [Piece],
  files: [ArgumentFile],
  from: Int,
  at: Int,
) {
  require 0 <= from <= at < layout.operand_count(), layout.can_share(from, at + 1)
  require layout.may_use(support), support.kind is :positional
  require is_listed(layout, support, written, files, from, at)
  claim is_listed(layout, support, written + layout.step_pieces(from, at), files, from, at + 1)

  start = readings.start(layout.tool)
  layouts.read_unlisted(layout, support, start.after_all(layout.tool, written), from, at)
}

proof fn list_starts(
  layout: Layout,
  support: ListSupport,
  written: [Piece],
  files: [ArgumentFile],
  file: ArgumentFile,
  from: Int,
  at: Int,
) {
  require 0 <= from <= at < layout.operand_count(), layout.can_share(from, at + 1)
  require layout.may_use(support), layout.can_list(support, at)
  require is_listed(layout, support, written, files, from, at)
  require not (is_open(files, at)
    and arguments_of(layout.tool, layout.lead_in_pieces(from, at)).is_empty())
  require spellings.names_list(layout.tool, support, file.path)
  require file.operands.from == at, file.operands.to == at + 1
  require file.contents == spellings.listed(support, [layout.operand_text(at)])

  spec added = new_list_pieces(layout, files.is_empty(), file.path, from, at)

  claim is_listed(layout, support, written + added, files + [file], from, at + 1)

  start = readings.start(layout.tool)
  list = OperandList {
    path: file.path,
    entries: [layout.operand_text(at)],
    is_first: files.is_empty(),
  }

  layouts.lead_in_shows(layout, support, from, at)
  layouts.read_new_list(layout, support, start.after_all(layout.tool, written), from, at, list)
  layouts.read_join(layout.tool, start, written, added)
  prove readings.are_saved(
    support,
    start.after_all(layout.tool, written + added).lists,
    files + [file],
    from - layout.job.leading.size,
  )
}

proof fn list_grows(
  layout: Layout,
  support: ListSupport,
  written: [Piece],
  files: [ArgumentFile],
  grown: [ArgumentFile],
  from: Int,
  at: Int,
) {
  require 0 <= from <= at < layout.operand_count(), layout.can_share(from, at + 1)
  require layout.may_use(support), layout.can_list(support, at)
  require is_listed(layout, support, written, files, from, at)
  require is_open(files, at), arguments_of(layout.tool, layout.lead_in_pieces(from, at)).is_empty()

  spec last = files.size - 1
  spec text = layout.operand_text(at)

  require grown.size == files.size,
    grown[..last] == files[..last],
    grown[last].path == files[last].path
  require grown[last].operands.from == files[last].operands.from, grown[last].operands.to == at + 1
  require grown[last].contents == files[last].contents + spellings.listed(support, [text])

  claim is_listed(layout, support, with_entry(written, text), grown, from, at + 1)
  claim arguments_of(layout.tool, with_entry(written, text)) == arguments_of(layout.tool, written)

  tool = layout.tool
  start = readings.start(tool)
  if written.last() is some(:list(list)) {
    head = written[..written.size - 1]
    longer_list = OperandList { ..list, entries: list.entries + [text] }
    earlier = start.after_all(tool, head)
    prove written == head + [:list(list)]
    prove start.after_all(tool, written) == earlier.after(tool, :list(list))
    layouts.lead_in_shows(layout, support, from, at)
    layouts.read_longer_list(layout, support, earlier, from, at, list)
    prove spellings.listed(support, longer_list.entries)
      == spellings.listed(support, list.entries) + spellings.listed(support, [text])
    prove readings.are_saved(
      support,
      earlier.after(tool, :list(longer_list)).lists,
      grown,
      from - layout.job.leading.size,
    )
    prove invocations.are_among(grown, from, at + 1)
  }
}

proof fn listing_does_as_asked(
  layout: Layout,
  support: ListSupport,
  written: [Piece],
  invocation: Invocation,
) {
  spec span = invocation.operands

  require span.from <= span.to <= layout.operand_count(), layout.can_share(span.from, span.to)
  require layout.may_use(support), not invocation.files.is_empty()
  require is_listed(layout, support, written, invocation.files, span.from, span.to)

  spec tool = layout.tool
  spec all = written + layout.tail_pieces(span.from, span.to)

  require if span.from < span.to {
    invocation.arguments == tool.command + arguments_of(tool, all)
  }

  claim span.from < span.to and invocation.has_sound_lists(tool)
  claim readings.does_as_asked(tool, layout.job, invocation)

  start = readings.start(tool)
  layouts.read_ending(layout, start.after_all(tool, written), span, false)
  layouts.read_join(tool, start, written, layout.tail_pieces(span.from, span.to))
  division = Division { parts: [all] }

  // This is the division that the claim says exists.
  prove division.explains(tool, layout.job, invocation)
}
