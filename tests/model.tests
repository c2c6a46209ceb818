// An imaginary tool with an option of every scope, and a parser that reads its arguments as the
// tool would. The parser is written by hand for these switches, and uses nothing of the package's.

import arglist { Job, Operand, Option, Setting, Tool, Word }

// The tools differ in how they take operands. `posix` only has options for a whole invocation, and
// stops looking for them at its first operand.
pub type Dialect = plain | posix | late_marker | escaped | introduced

const posix_options = [
  Option { name: "-O", takes: :integer(0, 3), spelling: :joined },
  Option { name: "-I", takes: :list },
]

const inner_options = [
  Option { name: "-n", takes: :text, scope: :next_operand },
  Option { name: "-x", takes: :text, scope: :sticky(["-x", "none"]) },
  Option { name: "--skip", takes: :list, spelling: :equals, scope: :sticky(["--skip-nothing"]) },
  Option { name: "-C", takes: :text, spelling: :joined, scope: :one_way },
  Option { name: "-k", takes: :list, scope: :one_way },
]

const late_options = [
  Option { name: "-w", scope: :bracketed(["-W"]) },
  Option { name: "-l", takes: :list, spelling: :joined, scope: :after_operands },
]

pub fn tool_for(dialect: Dialect) -> Tool {
  most = posix_options[..] + inner_options[..]
  tool = Tool { command: ["tool"], options: late_options[..] + most }
  match dialect {
    :plain => tool
    :posix => Tool { ..tool, options: posix_options[..], operands: :after_marker("--") }
    :late_marker => Tool { ..tool, options: most, operands: :after_marker("--") }
    :escaped => Tool { ..tool, operands: :escaped_by("--add", :equals) }
    :introduced => Tool { ..tool, operands: :introduced_by("-i", :separate) }
  }
}

// The values of each option that isn't at its default. A flag's value is "on".
pub type InForce = Map<Text, List<Text>>

pub data Seen { operand: Text, in_force: InForce }

// Returns the operands that the tool would see. It panics at an argument that the tool would
// reject, and at a switch that changes nothing.
pub fn parse(dialect: Dialect, arguments: [Text]) -> List<Seen> {
  var seen = List<Seen>(), state = InForce(), whole = InForce(), options_ended = false, at = 1
  while at < arguments.size {
    argument = arguments[at]
    at += 1

    var operand: Text? = none
    if options_ended or argument == "-" or not argument.starts_with("-") {
      if dialect is :introduced { panic("{argument} isn't introduced") }
      operand = argument
    } else if argument == "--" and dialect is :posix | :late_marker {
      options_ended = true
    } else if dialect is :escaped and argument.strip_prefix("--add=") is some(escaped) {
      operand = escaped
    } else if argument is "-i" | "-I" | "-n" | "-x" | "-k" {
      value = arguments[at]
      at += 1
      match argument {
        "-i" => operand = value
        "-I" => whole.get_or_insert("-I", []).push(value)
        "-k" => state.get_or_insert("-k", []).push(value)
        "-x" if value == "none" => reset(edit state, "-x")
        else => set(edit state, argument, value)
      }
    } else if argument.strip_prefix("--skip=") is some(value) {
      state.get_or_insert("--skip", []).push(value)
    } else if argument == "--skip-nothing" {
      reset(edit state, "--skip")
    } else if argument == "-w" {
      set(edit state, "-w", "on")
    } else if argument == "-W" {
      reset(edit state, "-w")
    } else {
      match argument[..2] {
        "-O" => set(edit whole, "-O", argument[2..])
        "-C" => set(edit state, "-C", argument[2..])
        "-l" if not state.has("-w") => whole.get_or_insert("-l", []).push(argument[2..])
        else => panic("{argument} is rejected")
      }
    }

    if operand is some(text) {
      if whole.has("-l") { panic("{text} follows a library") }
      seen.push(Seen { operand: text, in_force: state })
      _ = state.swap_remove("-n")
      if dialect is :posix { options_ended = true }
    }
  }

  if state.has("-w") or state.has("-n") { panic("a switch is left open") }
  for edit one in seen {
    for option, given in whole { one.in_force[option] = given }
  }

  seen
}

fn set(edit state: InForce, option: Str, value: Str) {
  if state.get(option) is some([current]) and current == value { panic("{option} is needless") }
  state[option] = [value]
}

fn reset(edit state: InForce, option: Str) {
  if state.swap_remove(option) is none { panic("the reset of {option} is needless") }
}

// Generated jobs draw from few values, so that neighbors often agree.
const names: List<Text> = ["a", "bb", "-x", "--", "-", "", "-W", "two words", "é\"\\'#"]
const values: List<Text> = ["p", "-q", "--"]

pub type NameIndex = Int where 0 <= it < 9
pub type OptionIndex = Int where 0 <= it < 9
pub type ValueIndex = Int where 0 <= it < 3

// A list takes as many of the values as `count` says. With none of them, any option is off.
pub data Wish { option: OptionIndex, first: ValueIndex, count: ValueIndex }

// With `keeps_wishes`, the operand has the last one's wishes, apart from its own first.
pub data Sample { name: NameIndex, is_path: Bool, wishes: List<Wish>, keeps_wishes: Bool }

// A job, and what the tool should see of each operand.
pub data Case { job: Job, expected: List<Seen> }

pub fn case_for(dialect: Dialect, job_wishes: [Wish], samples: [Sample]) -> Case {
  options = tool_for(dialect).options
  var job_state = InForce()
  job_settings = grant(options, job_wishes.first_items(2), edit job_state)

  var operands = List<Operand>(), expected = List<Seen>(), wishes = List<Wish>()
  for sample in samples {
    wishes = if sample.keeps_wishes {
      sample.wishes.first_items(1) + wishes
    } else {
      sample.wishes.first_items(3)
    }

    var in_force = copy job_state
    settings = grant(options, wishes, edit in_force)

    // The plain tool has no way to take a literal that looks like an option.
    name = names[sample.name]
    looks_like_option = name.starts_with("-") and name != "-"
    is_path = sample.is_path or (dialect is :plain and looks_like_option)
    gets_prefix =
      is_path and (name == "-" or (looks_like_option and dialect is :plain | :late_marker))
    word: Word = if is_path { :path(name) } else { :literal(name) }
    operands.push(Operand { word, settings })
    expected.push(Seen { operand: if gets_prefix { "./{name}" } else { name }, in_force })
  }

  Case { job: Job { settings: job_settings, operands }, expected }
}

// Returns the settings for `wishes`, and records in `state` what they ask for.
fn grant(options: [Option], wishes: [Wish], edit state: InForce) -> List<Setting> {
  var settings = List<Setting>()
  for wish in wishes {
    option = options[wish.option % options.size]
    name = option.name
    if settings.any(setting => setting.option == name) { continue }

    texts = List.filled_by(wish.count, at => values[(wish.first + at) % values.size])
    if texts.is_empty() {
      settings.push(Setting.off(name))
      _ = state.swap_remove(name)
    } else if option.takes is :list {
      settings.push(Setting.list(name, texts))
      state[name] = texts
    } else if option.takes is :text {
      settings.push(Setting.text(name, texts[0]))
      state[name] = [texts[0]]
    } else if option.takes is :nothing {
      settings.push(Setting.on(name))
      state[name] = ["on"]
    } else {
      settings.push(Setting.integer(name, wish.first))
      state[name] = ["{wish.first}"]
    }
  }

  settings
}

// Whether the tool has no way to be given all of `run` in one invocation, however long.
pub fn needs_two_invocations(dialect: Dialect, run: [Seen]) -> Bool {
  var is_after_marker = false
  for at in 1..run.size {
    before = run[at - 1]
    after = run[at]
    if ["-O", "-I", "-l"].any(option => values_of(before, option) != values_of(after, option)) {
      return true
    }

    if before.in_force.has("-C") and not after.in_force.has("-C") { return true }

    kept = values_of(before, "-k")
    if values_of(after, "-k").first_items(kept.size) != kept { return true }

    if dialect is :late_marker and before.operand.starts_with("-") and before.operand != "-" {
      is_after_marker = true
    }

    needs_switch = after.in_force.has("-n")
      or ["-x", "--skip", "-C", "-k"].any(
        option => values_of(before, option) != values_of(after, option)
      )
    if is_after_marker and needs_switch { return true }
  }

  false
}

fn values_of(seen: Seen, option: Str) -> List<Text> { seen.in_force.get(option) else [] }
