// Plans generated jobs for the model's tools.

import arglist {
  ArgumentFile, EntryEnding, FileSupport, FileSyntax, Invocation, Job, Limit, ListSupport, Measure,
  Operand, Span,
}
import ./helpers { roomy }
import ./model { Case, Draw, Lists }
import ./readers

type MaxLength = Int where 20 <= it <= 160
type MaxArgumentBytes = Int where 8 <= it <= 16

// What a limit is generated from.
data Room { max_length: MaxLength, measure: Measure, max_argument_bytes: MaxArgumentBytes? }

fn Room.limit(self) -> Limit {
  // Pointers make these short arguments about three times as long.
  max_length = if @measure is :bytes_and_pointers { 3 * @max_length } else { @max_length }
  Limit { max_length, measure: @measure, max_argument_bytes: @max_argument_bytes }
}

fn is_within(limit: Limit, arguments: [Text]) -> Bool {
  bytes = arguments.join(" ").size + 1
  length = match limit.measure {
    :bytes => bytes
    :bytes_and_pointers => bytes + 8 * arguments.size
    :windows => {
      invocation = Invocation { arguments, operands: Span { from: 0, to: 1 } }
      invocation.windows_command_line().utf16_size() + 1
    }
  }

  length <= limit.max_length
    and arguments.all(argument => argument.size <= (limit.max_argument_bytes else argument.size))
}

// The arguments of one invocation for the operands in `from..to`, or none if there can't be one.
fn alone(case: Case, from: Size, to: Size) -> List<Text>? {
  if model.needs_two_invocations(case.dialect, case.expected.seen[from..to]) { return none }
  job = Job { ..case.job, operands: case.job.operands[from..to], is_indivisible: true }
  arglist.plan(case.tool, job, roomy)[0].arguments
}

fn fits_on_a_line(case: Case, limit: Limit, from: Size, to: Size) -> Bool {
  alone(case, from, to) is some(arguments) and is_within(limit, arguments)
}

// Tries every way to split the job. Returns none if none of them is within the limit.
fn fewest_invocations(case: Case, limit: Limit) -> Int? {
  var fewest: List<Int?> = [0]
  for to in 1..=case.job.operands.size {
    var counts = List<Int>()
    for from in 0..to {
      before = fewest[from] else continue
      if fits_on_a_line(case, limit, from, to) { counts.push(before + 1) }
    }

    fewest.push(counts.min())
  }

  fewest[case.job.operands.size]
}

test "the tool sees each operand with its settings, in as few invocations as can be" (
  draw: Draw,
  room: Room,
  reads_files: Bool,
) {
  support: FileSupport? = if reads_files { FileSupport { syntax: :gnu } } else { none }
  case = model.case_for(Draw { ..draw, samples: draw.samples.first_items(12) }, support)
  limit = room.limit()
  fewest = fewest_invocations(case, limit) else {
    expect arglist.plan(case.tool, case.job, limit) fails :too_long(at)
      and not fits_on_a_line(case, limit, at, at + 1)
    return
  }

  planned = arglist.plan(case.tool, case.job, limit)
  expect planned.size == fewest
  expect planned.flat_map(one => case.parse(one.arguments).seen) == case.expected.seen
  for invocation in planned {
    span = invocation.operands
    expect case.parse(invocation.arguments) == case.expected_in(span.from, span.to)
    expect is_within(limit, invocation.arguments)
  }

  indivisible = Job { ..case.job, is_indivisible: true }
  if fewest <= 1 {
    expect arglist.plan(case.tool, indivisible, limit) == planned
  } else {
    expect arglist.plan(case.tool, indivisible, limit) fails :needs_split(_, _)
  }
}

test "trailing operands are refused just when a setting can't be undone before them" (draw: Draw) {
  case = model.case_for(Draw { ..draw, trailing: none }, none)
  job = Job { ..case.job, trailing: [Operand.path("z")] }
  if case.expected.seen.find_where(seen => model.leaves_setting_on(case.dialect, seen))
      is some(first) {
    expect arglist.plan(case.tool, job, roomy) fails :stays_on(at, option)
      and at == first
      and case.expected.seen[at].in_force.has(option)
    return
  }

  parsed = arglist.plan(case.tool, job, roomy).map(one => Case { ..case, job }.parse(one.arguments))
  expect parsed.flat_map(one => one.seen) == case.expected.seen
  operand = if draw.always_prefixes_paths { "./z" } else { "z" }
  expect parsed.all(one => one.trailing == [model.Seen { operand, in_force: Map() }])
}

test "fixed operands get their settings, and are refused just when no invocation could give them" (
  draw: Draw,
) {
  // Nearly every long job has some operand that clashes, and few of any length agree on one option.
  short = Draw { ..draw, samples: draw.samples.first_items(each(1, 3)) }
  only: Str? = if draw.dialect is :posix { none } else { each(none, "-x", "--skip", "-C", "-k") }
  case = model.any_case_for(short, none, only: only)
  if not case.is_possible() {
    expect arglist.plan(case.tool, case.job, roomy) fails :stays_on(_, _)
      | :bad_fixed_setting(_, _, :stays_on | :follows_marker)
    return
  }

  for invocation in arglist.plan(case.tool, case.job, roomy) {
    span = invocation.operands
    expect case.parse(invocation.arguments) == case.expected_in(span.from, span.to)
  }
}

// The smaller files don't have room for every operand's switches.
type MaxBytes = Int where 30 <= it <= 250

const stem = "a b"

// The bytes that arguments take in a file. It only knows the characters in the model's names.
fn size_in_file(syntax: FileSyntax, arguments: [Text]) -> Int? {
  if syntax is :gnu | :lines and arguments.any(argument => argument.is_empty()) { return none }
  arguments.sum(argument => {
    has_quotes = argument.is_empty() or argument.bytes.any(byte => byte is ' ' | '@' | '"')
    added = match syntax {
      _ if not has_quotes => 0
      :lines => 0
      :windows => 2 + argument.count(`"`)
      :gnu | :java => 2 + argument.count(`"`) + argument.count(`\`)
    }

    argument.size + added + 1
  })
}

// The fewest files that hold the operands in `from..to` as NOTES.md says, or none if none can.
fn fewest_files(case: Case, support: FileSupport, from: Size, to: Size) -> Int? {
  var fewest: List<Int?> = [0]
  for last in from..to {
    // Each file keeps room for what would follow if the invocation ended with it.
    arguments = try alone(case, from, last + 1)
    starts = [1] + case.operand_ends(arguments)
    var counts = List<Int>()
    for first, before in fewest {
      count = before else continue
      size = size_in_file(support.syntax, arguments[starts[first]..]) else continue
      if size <= (support.max_bytes else size) { counts.push(count + 1) }
    }

    fewest.push(counts.min())
  }

  fewest[to - from]
}

// Whether one invocation can have the operands in `from..to`, after others with `file_count` files.
fn fits_somehow(case: Case, limit: Limit, from: Size, to: Size, file_count: Int) -> Bool {
  if fits_on_a_line(case, limit, from, to) { return true }
  support = case.tool.argument_files else return false
  count = fewest_files(case, support, from, to) else return false
  is_within(limit, ["tool"] + List.filled_by(count, at => "@{stem}.{file_count + at + 1}.args"))
}

// Checks what the tool would read from an invocation, and which operands are in each of its files.
fn check_contents(case: Case, syntax: FileSyntax, invocation: Invocation) {
  span = invocation.operands
  if invocation.files.is_empty() {
    expect case.parse(invocation.arguments) == case.expected_in(span.from, span.to)
    return
  }

  expect invocation.arguments == ["tool"] + invocation.files.map(file => "@{file.path}")
  parts = invocation.files.map(file => readers.split_file(syntax, file.contents))
  arguments = ["tool"] + parts.flat_map(part => part)
  expect case.parse(arguments) == case.expected_in(span.from, span.to)

  ends = case.operand_ends(arguments)
  var start = 1
  for at, file in invocation.files {
    end = start + parts[at].size
    expect file.operands.from == span.from + ends.count(one => one <= start)
    expect file.operands.to == span.from + ends.count(one => one <= end)
    expect ends.has(end) or end == arguments.size
    start = end
  }
}

test "the tool sees the same through argument files, which are only used where they help" (
  draw: Draw,
  room: Room,
  syntax: FileSyntax,
  max_bytes: MaxBytes?,
) {
  support = FileSupport { syntax, max_bytes }
  case = model.case_for(draw, support)
  job = Job { ..case.job, file_stem: stem }
  limit = room.limit()
  planned = arglist.plan(case.tool, job, limit) catch refusal {
    :too_long(at) = refusal else panic("{refusal}")
    earlier = arglist.plan(case.tool, Job { ..job, operands: job.operands[..at] }, limit)
    expect not fits_somehow(case, limit, at, at + 1, earlier.sum(one => one.files.size))
    return
  }

  var from = 0, file_count = 0
  for invocation in planned {
    to = invocation.operands.to
    expect invocation.operands.from == from and is_within(limit, invocation.arguments)
    check_contents(case, syntax, invocation)

    expect invocation.files.is_empty() == fits_on_a_line(case, limit, from, to)
    expect invocation.files.is_empty()
      or invocation.files.size == fewest_files(case, support, from, to)
    expect to == job.operands.size or not fits_somehow(case, limit, from, to + 1, file_count)
    for file in invocation.files {
      file_count += 1
      expect file.path == "{stem}.{file_count}.args"
      expect file.contents.size <= (max_bytes else file.contents.size)
    }

    from = to
  }

  expect from == job.operands.size
  if fewest_invocations(case, limit) is some(fewest) { expect planned.size <= fewest }
}

test "an indivisible job is accepted just when it fits, with files or without" (
  draw: Draw,
  room: Room,
  syntax: FileSyntax,
  max_bytes: MaxBytes?,
) {
  case = model.case_for(draw, FileSupport { syntax, max_bytes })
  job = Job { ..case.job, is_indivisible: true, file_stem: stem }
  limit = room.limit()
  if job.operands.is_empty() { return }
  if not fits_somehow(case, limit, 0, job.operands.size, 0) {
    expect arglist.plan(case.tool, job, limit) fails :too_long(0) | :needs_split(_, _)
    return
  }

  [invocation] = arglist.plan(case.tool, job, limit) else panic("it was split")
  expect invocation.operands == Span { from: 0, to: job.operands.size }
  expect is_within(limit, invocation.arguments)
  check_contents(case, syntax, invocation)
}

// What a job for a tool with lists is generated from. With `is_calm`, few operands have their
// own settings, and those don't split the job, so that long lists are common.
data ListDraw {
  draw: Draw,
  ending: EntryEnding,
  is_dash_special: Bool,
  is_calm: Bool,
  max_bytes: MaxBytes?,
}

// `posix` reads a sole list, and the others positional ones, which rule out a late marker.
fn ListDraw.case(self) -> Case {
  var draw = Draw { ..@draw, samples: @draw.samples.first_items(12) }
  if draw.dialect is :late_marker { draw.dialect = :posix }
  if @is_calm {
    for at, edit sample in draw.samples {
      // These are the indexes of "-n" and "-x", where the tool has them.
      option: model.OptionIndex = if at % 2 == 0 { 4 } else { 5 }
      count = if draw.dialect is not :posix and at % 3 == 2 { 1 } else { 0 }
      sample.wishes =
        sample.wishes.first_items(count).map(wish => model.Wish { ..wish, option, count: 1 })
    }
  }

  files = @max_bytes.map(max_bytes => FileSupport { syntax: :gnu, max_bytes })
  var case = model.case_for(draw, files).with_longer_names()
  case.tool.operand_lists = ListSupport {
    name: "-T",
    spelling: :joined,
    companions: ["-0"],
    ending: @ending,
    special_beginnings: if @is_dash_special { ["-"] } else { [] },
    kind: if draw.dialect is :posix { :sole } else { :positional },
  }

  case
}

// No name in the model has a line break, or a space at either end.
fn can_be_listed(support: ListSupport, seen: model.Seen) -> Bool {
  seen.operand is not "" | "-"
    and not support.special_beginnings.any(beginning => seen.operand.starts_with(beginning))
    and not seen.in_force.has("-n")
}

fn ending_of(support: ListSupport) -> Str {
  if support.ending is :nul { "\0" } else { "\n" }
}

// Rewrites the command line for the operands in `from..to` with lists, as NOTES.md says. Returns
// none if they can't be used.
fn with_lists(case: Case, from: Size, to: Size, file_count: Int) -> Invocation? {
  support = try case.tool.operand_lists
  line = try alone(case, from, to)
  is_sole = support.kind is :sole
  if is_sole and case.job.leading.size + case.job.trailing.size > 0 { return none }

  var arguments = List<Text>(), files = List<ArgumentFile>(), done = 0, is_open = false
  for offset, end in case.operand_ends(line) {
    at = from + offset
    start = end - if case.dialect is :introduced { 2 } else { 1 }
    marker = if is_sole and at == from { 1 } else { 0 }
    arguments.extend(line[done..start - marker])
    if start > done { is_open = false }
    done = end

    seen = case.expected.seen[at]
    if not can_be_listed(support, seen) {
      if is_sole { return none }
      arguments.extend(line[start..end])
      is_open = false
      continue
    }

    if not is_open {
      path = "{stem}.{file_count + files.size + 1}.list"
      if files.is_empty() { arguments.push("-0") }
      arguments.push("-T{path}")
      files.push(ArgumentFile { path, contents: "", operands: Span { from: at, to: at } })
      is_open = true
    }

    files[files.size - 1].contents.add(seen.operand + ending_of(support))
    files[files.size - 1].operands.to += 1
  }

  Invocation { arguments: arguments + line[done..], operands: Span { from, to }, files }
}

// Tries every end for an invocation that starts at operand `from`. Returns the furthest, and the
// invocation if it takes lists to get there.
fn furthest(case: Case, limit: Limit, from: Size, file_count: Int) -> (Size, Invocation?) {
  for to in reverse from + 1..case.job.operands.size + 1 {
    if fits_somehow(case, limit, from, to, file_count) { return (to, none) }
    if with_lists(case, from, to, file_count) is some(listed)
        and is_within(limit, listed.arguments) {
      return (to, listed)
    }
  }

  (from, none)
}

fn check_lists(case: Case, invocation: Invocation) {
  support = case.tool.operand_lists else panic("the tool has no lists")
  lists = Map.of(invocation.files, file => {
    entries =
      file.contents.strip_suffix(ending_of(support)) else panic("the last entry has no ending")
    (file.path, entries.split_text(ending_of(support)).map(entry => "{entry}"))
  })

  span = invocation.operands
  expect case.parse(invocation.arguments, lists) == case.expected_in(span.from, span.to)
}

test "the tool sees the same through lists, which are only used where they cover most" (
  draw: ListDraw,
  room: Room,
) {
  case = draw.case()
  job = Job { ..case.job, file_stem: stem }
  limit = each(room.limit(), Limit.bytes(45), Limit.bytes(80))
  planned = arglist.plan(case.tool, job, limit) catch refusal {
    :too_long(at) = refusal else panic("{refusal}")
    earlier = arglist.plan(case.tool, Job { ..job, operands: job.operands[..at] }, limit)
    expect furthest(case, limit, at, earlier.sum(one => one.files.size)).0 == at
    expect fewest_invocations(case, limit) is none
    return
  }

  var from = 0, file_count = 0
  for invocation in planned {
    (to, listed) = furthest(case, limit, from, file_count)
    expect invocation.operands == Span { from, to } and is_within(limit, invocation.arguments)
    if listed is some(expected) {
      expect invocation == expected
      check_lists(case, invocation)
    } else {
      check_contents(case, :gnu, invocation)
      for at, file in invocation.files { expect file.path == "{stem}.{file_count + at + 1}.args" }
    }

    from = to
    file_count += invocation.files.size
  }

  expect from == job.operands.size
  if fewest_invocations(case, limit) is some(fewest) { expect planned.size <= fewest }
}

// The first operand that a sole list can't hold, if the job would fit with others in place of
// those.
fn kept_from_sole_list(case: Case, limit: Limit) -> Size? {
  support = try case.tool.operand_lists
  if support.kind is not :sole { return none }
  var mended = copy case
  for edit operand in mended.job.operands { operand.word = :path("x") }
  for edit seen in mended.expected.seen { seen.operand = "x" }
  listed = try with_lists(mended, 0, case.job.operands.size, 0)
  if not is_within(limit, listed.arguments) { return none }
  case.expected.seen.find_where(seen => not can_be_listed(support, seen))
}

test "an indivisible job is accepted just when it fits, and a sole list is only blamed if it's at fault" (
  draw: ListDraw,
  room: Room,
) {
  case = draw.case()
  job = Job { ..case.job, is_indivisible: true, file_stem: stem }
  limit = room.limit()
  if furthest(case, limit, 0, 0).0 == job.operands.size {
    expect arglist.plan(case.tool, job, limit)
      == arglist.plan(case.tool, Job { ..job, is_indivisible: false }, limit)
  } else if kept_from_sole_list(case, limit) is some(first) {
    expect arglist.plan(case.tool, job, limit) fails :needs_split(at, :sole_list) and at == first
  } else {
    expect arglist.plan(case.tool, job, limit) fails :too_long(0)
      | :needs_split(_, :length | :setting(_) | :file_syntax)
  }
}
