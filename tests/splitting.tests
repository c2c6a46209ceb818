import arglist { Job, Limit, Span, Tool }
import ./helpers { lines, paths, roomy }

const rm = Tool { command: ["rm"] }

test "a job that fits exactly is one invocation, and one byte less splits it" {
  job = Job { operands: paths(["a", "bb", "c"]) }
  expect lines(rm, job, Limit.bytes(10)) == ["rm a bb c"]
  expect lines(rm, job, Limit.bytes(9)) == ["rm a bb", "rm c"]
}

test "each invocation says which operands it covers" {
  planned = arglist.plan(rm, Job { operands: paths(["a", "a", "a"]) }, Limit.bytes(7))
  expect planned.map(each => each.operands) == [Span { from: 0, to: 2 }, Span { from: 2, to: 3 }]
}

test "a job with no operands needs no invocation" {
  job = Job { operands: [], is_indivisible: each(false, true) }
  expect lines(rm, job, each(roomy, Limit.bytes(0))).is_empty()
}

test "an operand that can't fit alone is refused" {
  job = Job { operands: paths(["a", "long"]) }
  expect lines(rm, job, Limit.bytes(7)) fails :too_long(1)
  expect lines(rm, job, Limit.bytes(each(4, 0, -1, Int.min_value()))) fails :too_long(0)
}

test "an indivisible job is refused unless it fits" {
  job = Job { operands: paths(["a", "b", "c"]), is_indivisible: true }
  expect lines(rm, job, Limit.bytes(each(9, Int.max_value()))) == ["rm a b c"]
  expect lines(rm, job, Limit.bytes(8)) fails :needs_split(2, :length)
}

test "length is counted in bytes, and not in characters" {
  expect lines(rm, Job { operands: paths(["é", "é"]) }, Limit.bytes(8)) == ["rm é", "rm é"]
}

test "Linux counts a pointer for each argument" {
  job = Job { operands: paths(["a", "b"]) }
  expect lines(rm, job, Limit.linux(31)) == ["rm a b"]
  expect lines(rm, job, Limit.linux(30)) == ["rm a", "rm b"]
}

test "Linux also limits each argument" {
  limit = Limit.linux(2_000_000)
  expect lines(rm, Job { operands: paths(["x".repeat(131_071)]) }, limit).size == 1
  expect lines(rm, Job { operands: paths(["a", "x".repeat(131_072)]) }, limit) fails :too_long(1)
}

test "Windows counts UTF-16 units after quoting" {
  job = Job { operands: paths(["é𝄞", "a b"]) }
  limit = Limit { ..Limit.windows(), max_length: 13 }
  expect arglist.plan(rm, job, limit).map(one => one.windows_command_line()) == [`rm é𝄞 "a b"`]
  expect lines(rm, job, Limit { ..limit, max_length: 12 }).size == 2
}

test "a Windows command line has room for 32,766 units and a NUL" {
  expect lines(rm, Job { operands: paths(["x".repeat(32_763)]) }, Limit.windows()).size == 1
  expect lines(rm, Job { operands: paths(["x".repeat(32_764)]) }, Limit.windows()) fails :too_long(
    0
  )
}
