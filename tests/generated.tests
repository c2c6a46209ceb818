// Plans generated jobs for the model's tools.

import arglist { Job, Limit }
import ./helpers { roomy }
import ./model { Case, Dialect, Sample, Wish }

type MaxLength = Int where 20 <= it <= 160

fn length_of(arguments: [Text]) -> Int { arguments.join(" ").size + 1 }

// The length of one invocation for the operands in `from..to`, or none if there can't be one.
fn length_alone(dialect: Dialect, case: Case, from: Size, to: Size) -> Int? {
  if model.needs_two_invocations(dialect, case.expected[from..to]) { return none }
  job = Job { ..case.job, operands: case.job.operands[from..to], is_indivisible: true }
  length_of(arglist.plan(model.tool_for(dialect), job, roomy)[0].arguments)
}

// Tries every way to split the job. Returns none if none of them is within the limit.
fn fewest_invocations(dialect: Dialect, case: Case, max_length: Int) -> Int? {
  var fewest: List<Int?> = [0]
  for to in 1..=case.expected.size {
    var counts = List<Int>()
    for from in 0..to {
      before = fewest[from] else continue
      length = length_alone(dialect, case, from, to) else continue
      if length <= max_length { counts.push(before + 1) }
    }

    fewest.push(counts.min())
  }

  fewest[case.expected.size]
}

test "the tool sees each operand with its settings, in as few invocations as can be" (
  dialect: Dialect,
  wishes: List<Wish>,
  samples: List<Sample>,
  max_length: MaxLength,
) {
  case = model.case_for(dialect, wishes, samples.first_items(12))
  tool = model.tool_for(dialect)
  limit = Limit.bytes(max_length)
  fewest = fewest_invocations(dialect, case, max_length) else {
    expect arglist.plan(tool, case.job, limit) fails :too_long(_)
    return
  }

  planned = arglist.plan(tool, case.job, limit)
  expect planned.size == fewest
  expect planned.flat_map(each => model.parse(dialect, each.arguments)) == case.expected
  for invocation in planned {
    span = invocation.operands
    expect model.parse(dialect, invocation.arguments) == case.expected[span.from..span.to]
    expect length_of(invocation.arguments) <= max_length
  }

  indivisible = Job { ..case.job, is_indivisible: true }
  if fewest <= 1 {
    expect arglist.plan(tool, indivisible, limit) == planned
  } else {
    expect arglist.plan(tool, indivisible, limit) fails :needs_split(_, _)
  }
}
