// Proves that files follow the outline as they're filled, and that an invocation that follows it
// does what the job asked.

part of packing

proof fn file_starts(
  layout: Layout,
  syntax: FileSyntax,
  from: Size,
  at: Size,
  head: [u8],
  step: [u8],
) {
  require from <= at < layout.operand_count()
  require are_in_file(layout.tool, syntax, layout.step_pieces(from, at), step)
  require if at == from {
    are_in_file(layout.tool, syntax, layout.opening_pieces(from, is_marked: true), head)
  } else {
    head.is_empty()
  }

  spec outline = layout.file_outline(from, Span { from: at, to: at + 1 }, false)

  claim are_in_file(layout.tool, syntax, outline, head + step)
}

proof fn file_grows(
  layout: Layout,
  syntax: FileSyntax,
  from: Size,
  file: ArgumentFile,
  step: [u8],
) {
  require has_outline(layout, syntax, from, file, false), file.operands.to < layout.operand_count()
  require are_in_file(layout.tool, syntax, layout.step_pieces(from, file.operands.to), step)

  spec outline =
    layout.file_outline(from, Span { ..file.operands, to: file.operands.to + 1 }, false)

  claim are_in_file(layout.tool, syntax, outline, file.contents + step)

  so_far = layout.file_outline(from, file.operands, false)
  step_pieces = layout.step_pieces(from, file.operands.to)
  pieces.file_join(layout.tool, syntax, so_far, file.contents, step_pieces, step)
}

proof fn file_ends(
  layout: Layout,
  syntax: FileSyntax,
  from: Size,
  file: ArgumentFile,
  closing: ClosingText,
  last_options: [u8],
  ending: [u8],
) {
  require has_outline(layout, syntax, from, file, false)
  require closing.follows(layout, syntax, file.operands.to - 1)
  require are_in_file(
    layout.tool,
    syntax,
    layout.settings_pieces(:after_operands, from),
    last_options,
  )
  require are_in_file(layout.tool, syntax, layout.ending_pieces(), ending)

  spec outline = layout.file_outline(from, file.operands, true)
  spec tail = closing.resets + last_options + closing.switches + ending

  claim are_in_file(layout.tool, syntax, outline, file.contents + tail)

  // Without each of these joins, the search is too long for a program that imports the package.
  tool = layout.tool
  resets = layout.reset_pieces(file.operands.to - 1)
  options = layout.settings_pieces(:after_operands, from)
  switches = layout.closing_switch_pieces(file.operands.to - 1)
  pieces.file_join(tool, syntax, resets, closing.resets, options, last_options)
  to_options = closing.resets + last_options

  // Only an importer needs this one, so `stet prove --prune` would remove it.
  pieces.file_join(tool, syntax, resets + options, to_options, switches, closing.switches)
  to_switches = to_options + closing.switches
  pieces.file_join(
    tool,
    syntax,
    resets + options + switches,
    to_switches,
    layout.ending_pieces(),
    ending,
  )

  so_far = layout.file_outline(from, file.operands, false)
  pieces.file_join(
    tool,
    syntax,
    so_far,
    file.contents,
    layout.tail_pieces(from, file.operands.to),
    tail,
  )
}

spec fn parts_of(layout: Layout, from: Size, files: [ArgumentFile], is_whole: Bool) -> [[Piece]] {
  require every file in files {
    from <= file.operands.from and file.operands.to <= layout.operand_count()
  }

  claim result.size == files.size and every at, file in files {
    result[at] == layout.file_outline(from, file.operands, is_whole and at == files.size - 1)
  }

  last = files.last() else return []
  parts_of(layout, from, files[..files.size - 1], false)
    + [layout.file_outline(from, last.operands, is_whole)]
}

// Files that cover a range have its outline between them.
proof fn parts_join(layout: Layout, span: Span, files: [ArgumentFile], is_whole: Bool) {
  require not files.is_empty(), span.to <= layout.operand_count()
  require invocations.cover(files.map(file => file.operands), span.from, span.to)
  require every file in files {
    span.from <= file.operands.from and file.operands.to <= layout.operand_count()
  }

  claim parts_of(layout, span.from, files, is_whole).flat_map(part => part)
    == layout.file_outline(span.from, span, is_whole)
  decreases files.size

  if files.size > 1 {
    earlier = files[..files.size - 1]
    middle = files[files.size - 1].operands.from
    parts_join(layout, Span { from: span.from, to: middle }, earlier, false)
    layouts.steps_join(layout, span.from, middle, span.to)
  }
}

proof fn outline_does_as_asked(layout: Layout, invocation: Invocation) {
  require follows(layout, invocation), invocation.has_sound_files(layout.tool)
  require invocation.operands.from < invocation.operands.to
  claim readings.does_as_asked(layout.tool, layout.job, invocation)

  span = invocation.operands
  files = invocation.files
  layouts.outline_is_read_as_asked(layout, span)
  if files.is_empty() {
    division = Division { parts: [layout.outline(span.from, span.to)] }
    prove division.parts.flat_map(part => part) == layout.outline(span.from, span.to)

    // This is the division that the claim says exists.
    prove division.explains(layout.tool, layout.job, invocation)
  } else {
    division = Division { parts: parts_of(layout, span.from, files, true) }
    parts_join(layout, span, files, true)
    prove every at, file in files {
      pieces.operand_count(division.parts[at])
        == (if at == 0 { layout.job.leading.size } else { 0 })
          + file.operands.to
          - file.operands.from
          + if at == files.size - 1 { layout.job.trailing.size } else { 0 }
    } by {
      layouts.count_in_file(layout, span.from, file.operands, at == files.size - 1)
    }

    prove division.explains(layout.tool, layout.job, invocation)
  }
}
