// Slow, plain answers to how a job for the model's tools should be split and put in files. They
// only ask the package for the arguments of one command line, with no limit in the way.

import arglist { ArgumentFile, FileSupport, FileSyntax, Invocation, Job, Limit, ListSupport, Span }
import ./helpers { roomy }
import ./model { Case }

// The stem of every generated job that has one.
pub const stem = "a b"

pub fn is_within(limit: Limit, arguments: [Text]) -> Bool {
  bytes = arguments.join(" ").size + 1
  length = match limit.measure {
    :bytes => bytes
    :bytes_and_pointers => bytes + 8 * arguments.size
    :windows => {
      invocation = Invocation { arguments, operands: Span { from: 0, to: 1 } }
      invocation.windows_command_line().utf16_size() + 1
    }
  }

  length <= limit.max_length
    and arguments.all(argument => argument.size <= (limit.max_argument_bytes else argument.size))
}

// The arguments of one invocation for the operands in `from..to`, or none if there can't be one.
fn alone(case: Case, from: Size, to: Size) -> List<Text>? {
  if model.needs_two_invocations(case.dialect, case.expected.seen[from..to]) { return none }
  job = Job { ..case.job, operands: case.job.operands[from..to], is_indivisible: true }
  arglist.plan(case.tool, job, roomy)[0].arguments
}

pub fn fits_on_a_line(case: Case, limit: Limit, from: Size, to: Size) -> Bool {
  alone(case, from, to) is some(arguments) and is_within(limit, arguments)
}

// Tries every way to split the job. Returns none if none of them is within the limit.
pub fn fewest_invocations(case: Case, limit: Limit) -> Int? {
  var fewest: List<Int?> = [0]
  for to in 1..=case.job.operands.size {
    var counts = List<Int>()
    for from in 0..to {
      before = fewest[from] else continue
      if fits_on_a_line(case, limit, from, to) { counts.push(before + 1) }
    }

    fewest.push(counts.min())
  }

  fewest[case.job.operands.size]
}

// The bytes that arguments take in a file. It only knows the characters in the model's names.
fn size_in_file(syntax: FileSyntax, arguments: [Text]) -> Int? {
  if syntax is :gnu | :lines and arguments.any(argument => argument.is_empty()) { return none }
  arguments.sum(argument => {
    has_quotes = argument.is_empty() or argument.bytes.any(byte => byte is ' ' | '@' | '"')
    added = match syntax {
      _ if not has_quotes => 0
      :lines => 0
      :windows => 2 + argument.count(`"`)
      :gnu | :java => 2 + argument.count(`"`) + argument.count(`\`)
    }

    argument.size + added + 1
  })
}

// The fewest files that hold the operands in `from..to` as NOTES.md says, or none if none can.
pub fn fewest_files(case: Case, support: FileSupport, from: Size, to: Size) -> Int? {
  var fewest: List<Int?> = [0]
  for last in from..to {
    // Each file keeps room for what would follow if the invocation ended with it.
    arguments = try alone(case, from, last + 1)
    starts = [1] + case.operand_ends(arguments)
    var counts = List<Int>()
    for first, before in fewest {
      count = before else continue
      size = size_in_file(support.syntax, arguments[starts[first]..]) else continue
      if size <= (support.max_bytes else size) { counts.push(count + 1) }
    }

    fewest.push(counts.min())
  }

  fewest[to - from]
}

// Whether one invocation can have the operands in `from..to`, after others with `file_count` files.
pub fn fits_somehow(case: Case, limit: Limit, from: Size, to: Size, file_count: Int) -> Bool {
  if fits_on_a_line(case, limit, from, to) { return true }
  support = case.tool.argument_files else return false
  count = fewest_files(case, support, from, to) else return false
  is_within(limit, ["tool"] + List.filled_by(count, at => "@{stem}.{file_count + at + 1}.args"))
}

// No name in the model has a line break, or a space at either end.
fn can_be_listed(support: ListSupport, seen: model.Seen) -> Bool {
  seen.operand is not "" | "-"
    and not support.special_beginnings.any(beginning => seen.operand.starts_with(beginning))
    and not seen.in_force.has("-n")
}

pub fn ending_of(support: ListSupport) -> Str {
  if support.ending is :nul { "\0" } else { "\n" }
}

// Rewrites the command line for the operands in `from..to` with lists, as NOTES.md says. Returns
// none if they can't be used.
fn listed_invocation(case: Case, from: Size, to: Size, file_count: Int) -> Invocation? {
  support = try case.tool.operand_lists
  line = try alone(case, from, to)
  is_sole = support.kind is :sole
  if is_sole and case.job.leading.size + case.job.trailing.size > 0 { return none }

  var arguments = List<Text>(), files = List<ArgumentFile>(), done = 0, is_open = false
  for offset, end in case.operand_ends(line) {
    at = from + offset
    start = end - if case.dialect is :introduced { 2 } else { 1 }
    marker = if is_sole and at == from { 1 } else { 0 }
    arguments.extend(line[done..start - marker])
    if start > done { is_open = false }
    done = end

    seen = case.expected.seen[at]
    if not can_be_listed(support, seen) {
      if is_sole { return none }
      arguments.extend(line[start..end])
      is_open = false
      continue
    }

    if not is_open {
      path = "{stem}.{file_count + files.size + 1}.list"
      if files.is_empty() { arguments.push("-0") }
      arguments.push("-T{path}")
      files.push(ArgumentFile { path, contents: "", operands: Span { from: at, to: at } })
      is_open = true
    }

    files[files.size - 1].contents.add(seen.operand + ending_of(support))
    files[files.size - 1].operands.to += 1
  }

  Invocation { arguments: arguments + line[done..], operands: Span { from, to }, files }
}

// Tries every end for an invocation that starts at operand `from`. Returns the furthest, and the
// invocation if it takes lists to get there.
pub fn furthest(case: Case, limit: Limit, from: Size, file_count: Int) -> (Size, Invocation?) {
  for to in reverse from + 1..case.job.operands.size + 1 {
    if fits_somehow(case, limit, from, to, file_count) { return (to, none) }
    if listed_invocation(case, from, to, file_count) is some(listed)
        and is_within(limit, listed.arguments) {
      return (to, listed)
    }
  }

  (from, none)
}

// The first operand that a sole list can't hold, if the job would fit with others in place of
// those.
pub fn kept_from_sole_list(case: Case, limit: Limit) -> Size? {
  support = try case.tool.operand_lists
  if support.kind is not :sole { return none }
  var mended = copy case
  for edit operand in mended.job.operands { operand.word = :path("x") }
  for edit seen in mended.expected.seen { seen.operand = "x" }
  listed = try listed_invocation(mended, 0, case.job.operands.size, 0)
  if not is_within(limit, listed.arguments) { return none }
  case.expected.seen.find_where(seen => not can_be_listed(support, seen))
}
