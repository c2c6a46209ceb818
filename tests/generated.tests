// Plans generated jobs for the model's tools.

import arglist { FileSupport, FileSyntax, Invocation, Job, Limit, Measure, Span }
import ./helpers { roomy }
import ./model { Case, Draw }
import ./readers

type MaxLength = Int where 20 <= it <= 160
type MaxArgumentBytes = Int where 8 <= it <= 16

// What a limit is generated from.
data Room { max_length: MaxLength, measure: Measure, max_argument_bytes: MaxArgumentBytes? }

fn Room.limit(self) -> Limit {
  // Pointers make these short arguments about three times as long.
  max_length = if @measure is :bytes_and_pointers { 3 * @max_length } else { @max_length }
  Limit { max_length, measure: @measure, max_argument_bytes: @max_argument_bytes }
}

fn is_within(limit: Limit, arguments: [Text]) -> Bool {
  bytes = arguments.join(" ").size + 1
  length = match limit.measure {
    :bytes => bytes
    :bytes_and_pointers => bytes + 8 * arguments.size
    :windows => {
      invocation = Invocation { arguments, operands: Span { from: 0, to: 1 } }
      invocation.windows_command_line().utf16_size() + 1
    }
  }

  length <= limit.max_length
    and arguments.all(argument => argument.size <= (limit.max_argument_bytes else argument.size))
}

// The arguments of one invocation for the operands in `from..to`, or none if there can't be one.
fn alone(case: Case, from: Size, to: Size) -> List<Text>? {
  if model.needs_two_invocations(case.dialect, case.expected.seen[from..to]) { return none }
  job = Job { ..case.job, operands: case.job.operands[from..to], is_indivisible: true }
  arglist.plan(case.tool, job, roomy)[0].arguments
}

fn fits_on_a_line(case: Case, limit: Limit, from: Size, to: Size) -> Bool {
  alone(case, from, to) is some(arguments) and is_within(limit, arguments)
}

// Tries every way to split the job. Returns none if none of them is within the limit.
fn fewest_invocations(case: Case, limit: Limit) -> Int? {
  var fewest: List<Int?> = [0]
  for to in 1..=case.job.operands.size {
    var counts = List<Int>()
    for from in 0..to {
      before = fewest[from] else continue
      if fits_on_a_line(case, limit, from, to) { counts.push(before + 1) }
    }

    fewest.push(counts.min())
  }

  fewest[case.job.operands.size]
}

test "the tool sees each operand with its settings, in as few invocations as can be" (
  draw: Draw,
  room: Room,
  reads_files: Bool,
) {
  support: FileSupport? = if reads_files { FileSupport { syntax: :gnu } } else { none }
  case = model.case_for(Draw { ..draw, samples: draw.samples.first_items(12) }, support)
  limit = room.limit()
  fewest = fewest_invocations(case, limit) else {
    expect arglist.plan(case.tool, case.job, limit) fails :too_long(at)
      and not fits_on_a_line(case, limit, at, at + 1)
    return
  }

  planned = arglist.plan(case.tool, case.job, limit)
  expect planned.size == fewest
  expect planned.flat_map(one => case.parse(one.arguments).seen) == case.expected.seen
  for invocation in planned {
    span = invocation.operands
    expect case.parse(invocation.arguments) == case.expected_in(span.from, span.to)
    expect is_within(limit, invocation.arguments)
  }

  indivisible = Job { ..case.job, is_indivisible: true }
  if fewest <= 1 {
    expect arglist.plan(case.tool, indivisible, limit) == planned
  } else {
    expect arglist.plan(case.tool, indivisible, limit) fails :needs_split(_, _)
  }
}

// Any one operand fits in a file of this size, with all of its switches.
type MaxBytes = Int where 150 <= it <= 250

test "the tool sees the same through argument files" (
  draw: Draw,
  max_length: MaxLength,
  syntax: FileSyntax,
  max_bytes: MaxBytes?,
) {
  case = model.case_for(
    Draw { ..draw, leading: none, trailing: none },
    FileSupport { syntax, max_bytes },
  )
  limit = Limit.bytes(max_length)
  planned = arglist.plan(case.tool, Job { ..case.job, file_stem: "a b" }, limit) catch refusal {
    // An empty operand has to be on a command line, where its switches may leave it no room.
    expect syntax is :lines and refusal is :too_long(at) and case.expected.seen[at].operand == ""
    return
  }

  var seen = List<model.Seen>(), saved = Map<Text, Text>()
  for file in planned.flat_map(invocation => invocation.files) {
    expect not saved.has(file.path)
    if max_bytes is some(most) { expect file.contents.size <= most }
    saved[file.path] = file.contents
  }

  for invocation in planned {
    expect is_within(limit, invocation.arguments)
    expect invocation.operands.from == seen.size
    seen.append(case.parse(expand(invocation.arguments, syntax, saved)).seen)
    expect invocation.operands.to == seen.size
  }

  expect seen == case.expected.seen
}

fn expand(arguments: [Text], syntax: FileSyntax, saved: Map<Text, Text>) -> List<Text> {
  var expanded = List<Text>()
  for argument in arguments {
    if argument.strip_prefix("@") is some(path) {
      expanded.append(readers.split_file(syntax, saved.get(path) else panic("{path} wasn't saved")))
    } else {
      expanded.push(argument)
    }
  }

  expanded
}
