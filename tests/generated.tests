// Plans generated jobs for the model's tools.

import arglist { FileSupport, FileSyntax, Job, Limit, Tool }
import ./helpers { roomy }
import ./model { Case, Dialect, Sample, Wish }
import ./readers

type MaxLength = Int where 20 <= it <= 160

fn length_of(arguments: [Text]) -> Int { arguments.join(" ").size + 1 }

// The length of one invocation for the operands in `from..to`, or none if there can't be one.
fn length_alone(dialect: Dialect, case: Case, from: Size, to: Size) -> Int? {
  if model.needs_two_invocations(dialect, case.expected[from..to]) { return none }
  job = Job { ..case.job, operands: case.job.operands[from..to], is_indivisible: true }
  length_of(arglist.plan(model.tool_for(dialect), job, roomy)[0].arguments)
}

// Tries every way to split the job. Returns none if none of them is within the limit.
fn fewest_invocations(dialect: Dialect, case: Case, max_length: Int) -> Int? {
  var fewest: List<Int?> = [0]
  for to in 1..=case.expected.size {
    var counts = List<Int>()
    for from in 0..to {
      before = fewest[from] else continue
      length = length_alone(dialect, case, from, to) else continue
      if length <= max_length { counts.push(before + 1) }
    }

    fewest.push(counts.min())
  }

  fewest[case.expected.size]
}

test "the tool sees each operand with its settings, in as few invocations as can be" (
  dialect: Dialect,
  wishes: List<Wish>,
  samples: List<Sample>,
  max_length: MaxLength,
) {
  case = model.case_for(dialect, wishes, samples.first_items(12))
  tool = model.tool_for(dialect)
  limit = Limit.bytes(max_length)
  fewest = fewest_invocations(dialect, case, max_length) else {
    expect arglist.plan(tool, case.job, limit) fails :too_long(_)
    return
  }

  planned = arglist.plan(tool, case.job, limit)
  expect planned.size == fewest
  expect planned.flat_map(each => model.parse(dialect, each.arguments)) == case.expected
  for invocation in planned {
    span = invocation.operands
    expect model.parse(dialect, invocation.arguments) == case.expected[span.from..span.to]
    expect length_of(invocation.arguments) <= max_length
  }

  indivisible = Job { ..case.job, is_indivisible: true }
  if fewest <= 1 {
    expect arglist.plan(tool, indivisible, limit) == planned
  } else {
    expect arglist.plan(tool, indivisible, limit) fails :needs_split(_, _)
  }
}

// Any one operand fits in a file of this size, with all of its switches.
type MaxBytes = Int where 150 <= it <= 250

test "the tool sees the same through argument files" (
  dialect: Dialect,
  wishes: List<Wish>,
  samples: List<Sample>,
  max_length: MaxLength,
  syntax: FileSyntax,
  max_bytes: MaxBytes?,
) {
  case = model.case_for(dialect, wishes, samples)
  tool = Tool { ..model.tool_for(dialect), argument_files: FileSupport { syntax, max_bytes } }
  planned = arglist.plan(
    tool,
    Job { ..case.job, file_stem: "a b" },
    Limit.bytes(max_length),
  ) catch refusal {
    // An empty operand has to be on a command line, where its switches may leave it no room.
    expect syntax is :lines and refusal is :too_long(at) and case.expected[at].operand == ""
    return
  }

  var seen = List<model.Seen>(), saved = Map<Text, Text>()
  for file in planned.flat_map(invocation => invocation.files) {
    expect not saved.has(file.path)
    if max_bytes is some(most) { expect file.contents.size <= most }
    saved[file.path] = file.contents
  }

  for invocation in planned {
    expect length_of(invocation.arguments) <= max_length
    expect invocation.operands.from == seen.size
    seen.append(model.parse(dialect, expand(invocation.arguments, syntax, saved)))
    expect invocation.operands.to == seen.size
  }

  expect seen == case.expected
}

fn expand(arguments: [Text], syntax: FileSyntax, saved: Map<Text, Text>) -> List<Text> {
  var expanded = List<Text>()
  for argument in arguments {
    if argument.strip_prefix("@") is some(path) {
      expanded.append(readers.split_file(syntax, saved.get(path) else panic("{path} wasn't saved")))
    } else {
      expanded.push(argument)
    }
  }

  expanded
}
