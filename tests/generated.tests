// Plans generated jobs for the model's tools. The plans are read back by the parser in model.tests,
// and compared with the slow answers in slow_plans.tests.

import arglist {
  EntryEnding, FileSupport, FileSyntax, Invocation, Job, Limit, ListSupport, Measure, Operand, Span,
}
import ./helpers { roomy }
import ./model { Case, Draw, Lists }
import ./readers
import ./slow_plans {
  ending_of, fewest_files, fewest_invocations, fits_on_a_line, fits_somehow, furthest, is_within,
  kept_from_sole_list, stem,
}

type MaxLength = Int where 20 <= it <= 160
type MaxArgumentBytes = Int where 8 <= it <= 16

// What a limit is generated from.
data Room { max_length: MaxLength, measure: Measure, max_argument_bytes: MaxArgumentBytes? }

fn Room.limit(self) -> Limit {
  // Pointers make these short arguments about three times as long.
  max_length = if @measure is :bytes_and_pointers { 3 * @max_length } else { @max_length }
  Limit { max_length, measure: @measure, max_argument_bytes: @max_argument_bytes }
}

test "the tool sees each operand with its settings, in as few invocations as can be" (
  draw: Draw,
  room: Room,
  reads_files: Bool,
) {
  support: FileSupport? = if reads_files { FileSupport { syntax: :gnu } } else { none }
  case = model.case_for(Draw { ..draw, samples: draw.samples.first_items(12) }, support)
  limit = room.limit()
  fewest = fewest_invocations(case, limit) else {
    expect arglist.plan(case.tool, case.job, limit) fails :too_long(at)
      and not fits_on_a_line(case, limit, at, at + 1)
    return
  }

  planned = arglist.plan(case.tool, case.job, limit)
  expect planned.size == fewest
  expect planned.flat_map(one => case.parse(one.arguments).seen) == case.expected.seen
  for invocation in planned {
    span = invocation.operands
    expect case.parse(invocation.arguments) == case.expected_in(span.from, span.to)
    expect is_within(limit, invocation.arguments)
  }

  indivisible = Job { ..case.job, is_indivisible: true }
  if fewest <= 1 {
    expect arglist.plan(case.tool, indivisible, limit) == planned
  } else {
    expect arglist.plan(case.tool, indivisible, limit) fails :needs_split(_, _)
  }
}

test "trailing operands are refused just when a setting can't be undone before them" (draw: Draw) {
  case = model.case_for(Draw { ..draw, trailing: none }, none)
  job = Job { ..case.job, trailing: [Operand.path("z")] }
  if case.expected.seen.find_where(seen => model.leaves_setting_on(case.dialect, seen))
      is some(first) {
    expect arglist.plan(case.tool, job, roomy) fails :stays_on(at, option)
      and at == first
      and case.expected.seen[at].in_force.has(option)
    return
  }

  parsed = arglist.plan(case.tool, job, roomy).map(one => Case { ..case, job }.parse(one.arguments))
  expect parsed.flat_map(one => one.seen) == case.expected.seen
  operand = if draw.always_prefixes_paths { "./z" } else { "z" }
  expect parsed.all(one => one.trailing == [model.Seen { operand, in_force: Map() }])
}

test "fixed operands get their settings, and are refused just when no invocation could give them" (
  draw: Draw,
) {
  // Nearly every long job has some operand that clashes, and few of any length agree on one option.
  short = Draw { ..draw, samples: draw.samples.first_items(each(1, 3)) }
  only: Str? = if draw.dialect is :posix { none } else { each(none, "-x", "--skip", "-C", "-k") }
  case = model.any_case_for(short, none, only: only)
  if not case.is_possible() {
    expect arglist.plan(case.tool, case.job, roomy) fails :stays_on(_, _)
      | :bad_fixed_setting(_, _, :stays_on | :follows_marker)
    return
  }

  for invocation in arglist.plan(case.tool, case.job, roomy) {
    span = invocation.operands
    expect case.parse(invocation.arguments) == case.expected_in(span.from, span.to)
  }
}

// The smaller files don't have room for every operand's switches.
type MaxBytes = Int where 30 <= it <= 250

// Checks what the tool would read from an invocation, and which operands are in each of its files.
fn check_contents(case: Case, syntax: FileSyntax, invocation: Invocation) {
  span = invocation.operands
  if invocation.files.is_empty() {
    expect case.parse(invocation.arguments) == case.expected_in(span.from, span.to)
    return
  }

  expect invocation.arguments == ["tool"] + invocation.files.map(file => "@{file.path}")
  parts = invocation.files.map(file => readers.split_file(syntax, file.contents))
  arguments = ["tool"] + parts.flat_map(part => part)
  expect case.parse(arguments) == case.expected_in(span.from, span.to)

  ends = case.operand_ends(arguments)
  var start = 1
  for at, file in invocation.files {
    end = start + parts[at].size
    expect file.operands.from == span.from + ends.count(one => one <= start)
    expect file.operands.to == span.from + ends.count(one => one <= end)
    expect ends.has(end) or end == arguments.size
    start = end
  }
}

test "the tool sees the same through argument files, which are only used where they help" (
  draw: Draw,
  room: Room,
  syntax: FileSyntax,
  max_bytes: MaxBytes?,
) {
  support = FileSupport { syntax, max_bytes }
  case = model.case_for(draw, support)
  job = Job { ..case.job, file_stem: stem }
  limit = room.limit()
  planned = arglist.plan(case.tool, job, limit) catch refusal {
    :too_long(at) = refusal else panic("{refusal}")
    earlier = arglist.plan(case.tool, Job { ..job, operands: job.operands[..at] }, limit)
    expect not fits_somehow(case, limit, at, at + 1, earlier.sum(one => one.files.size))
    return
  }

  var from = 0, file_count = 0
  for invocation in planned {
    to = invocation.operands.to
    expect invocation.operands.from == from and is_within(limit, invocation.arguments)
    check_contents(case, syntax, invocation)

    expect invocation.files.is_empty() == fits_on_a_line(case, limit, from, to)
    expect invocation.files.is_empty()
      or invocation.files.size == fewest_files(case, support, from, to)
    expect to == job.operands.size or not fits_somehow(case, limit, from, to + 1, file_count)
    for file in invocation.files {
      file_count += 1
      expect file.path == "{stem}.{file_count}.args"
      expect file.contents.size <= (max_bytes else file.contents.size)
    }

    from = to
  }

  expect from == job.operands.size
  if fewest_invocations(case, limit) is some(fewest) { expect planned.size <= fewest }
}

test "an indivisible job is accepted just when it fits, with files or without" (
  draw: Draw,
  room: Room,
  syntax: FileSyntax,
  max_bytes: MaxBytes?,
) {
  case = model.case_for(draw, FileSupport { syntax, max_bytes })
  job = Job { ..case.job, is_indivisible: true, file_stem: stem }
  limit = room.limit()
  if job.operands.is_empty() { return }
  if not fits_somehow(case, limit, 0, job.operands.size, 0) {
    expect arglist.plan(case.tool, job, limit) fails :too_long(0) | :needs_split(_, _)
    return
  }

  [invocation] = arglist.plan(case.tool, job, limit) else panic("it was split")
  expect invocation.operands == Span { from: 0, to: job.operands.size }
  expect is_within(limit, invocation.arguments)
  check_contents(case, syntax, invocation)
}

// What a job for a tool with lists is generated from. With `is_calm`, few operands have their
// own settings, and those don't split the job, so that long lists are common.
data ListDraw {
  draw: Draw,
  ending: EntryEnding,
  is_dash_special: Bool,
  is_calm: Bool,
  max_bytes: MaxBytes?,
}

// `posix` reads a sole list, and the others positional ones, which rule out a late marker.
fn ListDraw.case(self) -> Case {
  var draw = Draw { ..@draw, samples: @draw.samples.first_items(12) }
  if draw.dialect is :late_marker { draw.dialect = :posix }
  if @is_calm {
    for at, edit sample in draw.samples {
      option = model.option_index(if at % 2 == 0 { "-n" } else { "-x" })
      count = if draw.dialect is not :posix and at % 3 == 2 { 1 } else { 0 }
      sample.wishes =
        sample.wishes.first_items(count).map(wish => model.Wish { ..wish, option, count: 1 })
    }
  }

  files = @max_bytes.map(max_bytes => FileSupport { syntax: :gnu, max_bytes })
  var case = model.case_for(draw, files).with_longer_names()
  case.tool.operand_lists = ListSupport {
    name: "-T",
    spelling: :joined,
    companions: ["-0"],
    ending: @ending,
    special_beginnings: if @is_dash_special { ["-"] } else { [] },
    kind: if draw.dialect is :posix { :sole } else { :positional },
  }

  case
}

fn check_lists(case: Case, invocation: Invocation) {
  support = case.tool.operand_lists else panic("the tool has no lists")
  lists = Map.of(invocation.files, file => {
    entries =
      file.contents.strip_suffix(ending_of(support)) else panic("the last entry has no ending")
    (file.path, entries.split_text(ending_of(support)).map(entry => "{entry}"))
  })

  span = invocation.operands
  expect case.parse(invocation.arguments, lists) == case.expected_in(span.from, span.to)
}

test "the tool sees the same through lists, which are only used where they cover most" (
  draw: ListDraw,
  room: Room,
) {
  case = draw.case()
  job = Job { ..case.job, file_stem: stem }
  limit = each(room.limit(), Limit.bytes(45), Limit.bytes(80))
  planned = arglist.plan(case.tool, job, limit) catch refusal {
    :too_long(at) = refusal else panic("{refusal}")
    earlier = arglist.plan(case.tool, Job { ..job, operands: job.operands[..at] }, limit)
    expect furthest(case, limit, at, earlier.sum(one => one.files.size)).0 == at
    expect fewest_invocations(case, limit) is none
    return
  }

  var from = 0, file_count = 0
  for invocation in planned {
    (to, listed) = furthest(case, limit, from, file_count)
    expect invocation.operands == Span { from, to } and is_within(limit, invocation.arguments)
    if listed is some(expected) {
      expect invocation == expected
      check_lists(case, invocation)
    } else {
      check_contents(case, :gnu, invocation)
      for at, file in invocation.files { expect file.path == "{stem}.{file_count + at + 1}.args" }
    }

    from = to
    file_count += invocation.files.size
  }

  expect from == job.operands.size
  if fewest_invocations(case, limit) is some(fewest) { expect planned.size <= fewest }
}

test "an indivisible job is accepted just when it fits, and a sole list is only blamed if it's at fault" (
  draw: ListDraw,
  room: Room,
) {
  case = draw.case()
  job = Job { ..case.job, is_indivisible: true, file_stem: stem }
  limit = room.limit()
  if furthest(case, limit, 0, 0).0 == job.operands.size {
    expect arglist.plan(case.tool, job, limit)
      == arglist.plan(case.tool, Job { ..job, is_indivisible: false }, limit)
  } else if kept_from_sole_list(case, limit) is some(first) {
    expect arglist.plan(case.tool, job, limit) fails :needs_split(at, :sole_list) and at == first
  } else {
    expect arglist.plan(case.tool, job, limit) fails :too_long(0)
      | :needs_split(_, :length | :setting(_) | :file_syntax)
  }
}
