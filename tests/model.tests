// An imaginary tool with an option of every scope, and a parser that reads its arguments as the
// tool would. The parser is written by hand for these switches, and uses nothing of the package's.

import arglist { FileSupport, Job, Operand, Option, Setting, Tool, Word }

// The tools differ in how they take operands. `posix` only has options for a whole invocation, and
// stops looking for them at its first operand.
pub type Dialect = plain | posix | late_marker | escaped | introduced

const posix_options = [
  Option { name: "-O", takes: :integer(0, 3), spelling: :joined },
  Option { name: "-I", takes: :list },
]

const inner_options = [
  Option { name: "-n", takes: :text, scope: :next_operand },
  Option { name: "-x", takes: :text, scope: :sticky(["-x", "none"]) },
  Option { name: "--skip", takes: :list, spelling: :equals, scope: :sticky(["--skip-nothing"]) },
  Option { name: "-C", takes: :text, spelling: :joined, scope: :one_way },
  Option { name: "-k", takes: :list, scope: :one_way },
]

const late_options = [
  Option { name: "-w", scope: :bracketed(["-W"]) },
  Option { name: "-l", takes: :list, spelling: :joined, scope: :after_operands },
]

fn tool_for(dialect: Dialect, argument_files: FileSupport?) -> Tool {
  most = posix_options[..] + inner_options[..]
  tool = Tool { command: ["tool"], options: late_options[..] + most, argument_files }
  match dialect {
    :plain => tool
    :posix => Tool { ..tool, options: posix_options[..], operands: :after_marker("--") }
    :late_marker => Tool { ..tool, options: most, operands: :after_marker("--") }
    :escaped => Tool { ..tool, operands: :escaped_by("--add", :equals) }
    :introduced => Tool { ..tool, operands: :introduced_by("-i", :separate) }
  }
}

// The values of each option that isn't at its default. A flag's value is "on".
pub type InForce = Map<Text, List<Text>>

pub data Seen { operand: Text, in_force: InForce }

// What the tool makes of an invocation. The job's own operands are between the fixed ones,
// which are given without the options of the whole invocation.
pub data Parsed { leading: List<Seen>, seen: List<Seen>, trailing: List<Seen> }

// The entries of each list, by its path. The tool reads one at "-Tpath", once it has seen "-0".
pub type Lists = Map<Text, List<Text>>

// Any operand, and how it was passed. `end` is the index of the argument after it.
data Found { seen: Seen, end: Size, is_introduced: Bool, follows_library: Bool }

// Returns the operands that the tool would see, once its argument files have been read. It panics
// at an argument that the tool would reject, and at a switch that's needless or out of place.
pub fn Case.parse(self, arguments: [Text], lists: Lists = Lists()) -> Parsed {
  if arguments[0] != "tool" { panic("{arguments[0]} is run") }
  if @tool.argument_files is not none and arguments.any(argument => argument.starts_with("@")) {
    panic("one of {arguments} is read as a file")
  }

  found = find_operands(@dialect, arguments, lists)
  from = @job.leading.size
  to = found.size - @job.trailing.size
  for at, one in found {
    is_fixed = at < from or at >= to
    if one.is_introduced != (@dialect is :introduced and not is_fixed) {
      panic("{one.seen.operand} has the wrong role")
    }

    if one.follows_library and at < to { panic("{one.seen.operand} follows a library") }
  }

  Parsed {
    leading: found[..from].map(one => one.seen.without_whole_settings()),
    seen: found[from..to].map(one => one.seen),
    trailing: found[to..].map(one => one.seen.without_whole_settings()),
  }
}

fn Seen.without_whole_settings(self) -> Seen {
  var seen = copy self
  seen.in_force.retain((option, _) => option is not "-O" | "-I" | "-l")
  seen
}

// For each of the job's own operands, the index of the argument after it.
pub fn Case.operand_ends(self, arguments: [Text]) -> List<Size> {
  found = find_operands(@dialect, arguments, Lists())
  found[@job.leading.size..found.size - @job.trailing.size].map(one => one.end)
}

fn find_operands(dialect: Dialect, arguments: [Text], lists: Lists) -> List<Found> {
  var found = List<Found>(), state = InForce(), whole = InForce(), options_ended = false, at = 1
  var reads_lists = false, switches_from = 1
  while at < arguments.size {
    argument = arguments[at]
    at += 1

    var operand: Text? = none, is_introduced = false
    if options_ended or argument == "-" or not argument.starts_with("-") {
      operand = argument
    } else if argument == "--" and dialect is :posix | :late_marker {
      options_ended = true
    } else if dialect is :escaped and argument.strip_prefix("--add=") is some(escaped) {
      operand = escaped
    } else if argument == "-0" and not reads_lists {
      reads_lists = true
    } else if argument.strip_prefix("-T") is some(path) and reads_lists and not state.has("-n") {
      for entry in lists.get(path) else panic("{path} isn't saved") {
        found.push(Found {
          seen: Seen { operand: entry, in_force: state },
          end: at,
          is_introduced: dialect is :introduced,
          follows_library: whole.has("-l"),
        })
      }

      if dialect is :posix and at < arguments.size { panic("something follows a sole list") }
    } else if argument is "-i" | "-I" | "-n" | "-x" | "-k" {
      value = arguments[at]
      at += 1
      match argument {
        "-i" => {
          operand = value
          is_introduced = true
        }
        "-I" => whole.get_or_insert("-I", []).push(value)
        "-k" => state.get_or_insert("-k", []).push(value)
        "-x" if value == "none" => reset(edit state, "-x")
        else => set(edit state, argument, value)
      }
    } else if argument.strip_prefix("--skip=") is some(value) {
      state.get_or_insert("--skip", []).push(value)
    } else if argument == "--skip-nothing" {
      reset(edit state, "--skip")
    } else if argument == "-w" {
      set(edit state, "-w", "on")
    } else if argument == "-W" {
      reset(edit state, "-w")
    } else {
      match argument[..2] {
        "-O" => set(edit whole, "-O", argument[2..])
        "-C" => set(edit state, "-C", argument[2..])
        "-l" if not state.has("-w") => whole.get_or_insert("-l", []).push(argument[2..])
        else => panic("{argument} is rejected")
      }
    }

    if operand is not none or argument.starts_with("-T") {
      check_switches(arguments[switches_from..at - 1])
      switches_from = at
    }

    if operand is some(text) {
      seen = Seen { operand: text, in_force: state }
      found.push(Found { seen, end: at, is_introduced, follows_library: whole.has("-l") })
      _ = state.swap_remove("-n")
      if dialect is :posix { options_ended = true }
    }
  }

  if state.has("-w") or state.has("-n") { panic("a switch is left open") }
  for edit one in found {
    for option, given in whole { one.seen.in_force[option] = given }
  }

  found
}

// Checks the switches between two operands. No value in the model is spelled like one of these.
fn check_switches(switches: [Text]) {
  library = switches.find_where(switch => switch.starts_with("-l"))
  if switches.count(switch => switch == "-x") > 1
      or (switches.has("-W") and switches.has("-w") and library is none) {
    panic("{switches} has a needless reset")
  }

  if library is some(first)
      and not switches[..first].all(switch => switch is "-x" | "none" | "--skip-nothing" | "-W") {
    panic("a library comes between an operand and its switches, in {switches}")
  }
}

fn set(edit state: InForce, option: Str, value: Str) {
  if state.get(option) is some([current]) and current == value { panic("{option} is needless") }
  state[option] = [value]
}

fn reset(edit state: InForce, option: Str) {
  if state.swap_remove(option) is none { panic("the reset of {option} is needless") }
}

// Generated jobs draw from few values, so that neighbors often agree.
const names: List<Text> = [
  "a", "bb", "-x", "--", "-", "", "-W", "two words", "é\"\\'#", "@a", "./a", "/a",
]

const values: List<Text> = ["p", "-q", "--"]

pub type NameIndex = Int where 0 <= it < 12
pub type OptionIndex = Int where 0 <= it < 9
pub type ValueIndex = Int where 0 <= it < 3

// The index by which a wish names this option, for a tool that has them all.
pub fn option_index(name: Str) -> OptionIndex {
  tool_for(:plain, none).options.find_where(option => option.name == name)
    else panic("the model has no option {name}")
}

// A list takes as many of the values as `count` says. With none of them, any option is off.
pub data Wish { option: OptionIndex, first: ValueIndex, count: ValueIndex }

pub data Name { index: NameIndex, is_path: Bool }

// With `keeps_wishes`, the operand has the last one's wishes, apart from its own first.
pub data Sample { name: Name, wishes: List<Wish>, keeps_wishes: Bool }

pub data FixedSample { name: Name, wishes: List<Wish> }

// What a job is generated from.
pub data Draw {
  dialect: Dialect,
  always_prefixes_paths: Bool,
  wishes: List<Wish>,
  samples: List<Sample>,
  leading: List<FixedSample>?,
  trailing: List<FixedSample>?,
}

// A job, and what the tool should see if it had all of it in one invocation.
pub data Case { dialect: Dialect, tool: Tool, job: Job, expected: Parsed }

// A job that's never refused for its settings. Those that are have tests of their own.
pub fn case_for(draw: Draw, argument_files: FileSupport?) -> Case {
  case = any_case_for(draw, argument_files)
  if case.is_possible() { case } else { any_case_for(draw, argument_files, is_careful: true) }
}

// With `is_careful`, the job leaves out whatever could clash with its fixed operands. With `only`,
// every wish is for that option, which the tool has to have.
pub fn any_case_for(
  draw: Draw,
  argument_files: FileSupport?,
  is_careful: Bool = false,
  only: Str? = none,
) -> Case {
  dialect = draw.dialect
  tool = Tool {
    ..tool_for(dialect, argument_files),
    always_prefixes_paths: draw.always_prefixes_paths,
  }

  must_reset = is_careful and draw.trailing is some([_, ..])
  wished = tool.options.filter(option => only is none or option.name == only)
  options = wished.filter(option => not must_reset or option.scope is not :one_way)

  // A fixed operand is never introduced, and can't use a marker that comes late.
  for_fixed = if dialect is :introduced | :late_marker { Dialect.plain } else { dialect }
  fixed_options = wished.filter(option => {
    option.name is not "-O" | "-I" | "-l" and not (is_careful and option.scope is :one_way)
  })

  leading = fixed_operands(draw.leading else [], for_fixed, tool, fixed_options)
  trailing = fixed_operands(draw.trailing else [], for_fixed, tool, fixed_options)
  ends_with_switches = trailing.any(pair => not pair.1.in_force.is_empty())

  var job_state = InForce()
  job_settings = grant(options, draw.wishes.first_items(2), edit job_state)

  var operands = List<Operand>(), seen = List<Seen>(), wishes = List<Wish>()
  for sample in draw.samples {
    wishes = if sample.keeps_wishes {
      sample.wishes.first_items(1) + wishes
    } else {
      sample.wishes.first_items(3)
    }

    var in_force = copy job_state
    settings = grant(options, wishes, edit in_force)
    avoids_marker =
      must_reset and dialect is :late_marker and (has_sticky(in_force) or ends_with_switches)
    name = Name { ..sample.name, is_path: sample.name.is_path or avoids_marker }
    (word, operand) = word_for(name, dialect, tool)
    operands.push(Operand { word, settings })
    seen.push(Seen { operand, in_force })
  }

  job = Job {
    settings: job_settings,
    leading: leading.map(pair => pair.0),
    operands,
    trailing: trailing.map(pair => pair.0),
  }

  expected = Parsed {
    leading: leading.map(pair => pair.1),
    seen,
    trailing: trailing.map(pair => pair.1),
  }

  Case { dialect, tool, job, expected }
}

fn fixed_operands(
  drawn: [FixedSample],
  dialect: Dialect,
  tool: Tool,
  options: [Option],
) -> List<(Operand, Seen)> {
  drawn.first_items(2).map(sample => {
    var in_force = InForce()
    settings = grant(options, sample.wishes.first_items(min(options.size, 3)), edit in_force)
    (word, operand) = word_for(sample.name, dialect, tool)
    (Operand { word, settings }, Seen { operand, in_force })
  })
}

// Whether the tool can be given the fixed operands with any one of the others.
pub fn Case.is_possible(self) -> Bool {
  Parsed { leading, seen, trailing } = @expected
  runs = [leading, trailing] + seen.map(one => leading + [one.without_whole_settings()] + trailing)
  not runs.any(run => needs_two_invocations(@dialect, run))
}

// Returns an operand's word, and what the tool should see of it.
fn word_for(name: Name, dialect: Dialect, tool: Tool) -> (Word, Text) {
  text = names[name.index]
  looks_like_option = text.starts_with("-") and text != "-"

  // Only a value that's attached to its switch is never read as an argument file.
  names_file = tool.argument_files is not none and text.starts_with("@") and dialect is not :escaped

  // There's no way to pass these as literals.
  is_path = name.is_path or names_file or (dialect is :plain and looks_like_option)
  if not is_path { return (:literal(text), text) }

  gets_prefix = text == "-"
    or names_file
    or (looks_like_option and dialect is :plain | :late_marker)
    or (tool.always_prefixes_paths and text is not "" | "./a" | "/a")
  (:path(text), if gets_prefix { "./{text}" } else { text })
}

// What the tool should see of an invocation for the operands in `from..to`.
pub fn Case.expected_in(self, from: Size, to: Size) -> Parsed {
  Parsed { ..@expected, seen: @expected.seen[from..to] }
}

// The same job with longer names, apart from those whose length gives them their meaning.
pub fn Case.with_longer_names(self) -> Case {
  var case = copy self
  for at, seen in @expected.seen {
    if seen.operand is "" | "-" | "./-" { continue }
    suffix = "_".repeat(20)
    case.expected.seen[at].operand.add(suffix)
    case.job.operands[at].word = match @job.operands[at].word {
      :path(text) => :path(text + suffix)
      :literal(text) => :literal(text + suffix)
    }
  }

  case
}

// Returns the settings for `wishes`, and records in `state` what they ask for.
fn grant(options: [Option], wishes: [Wish], edit state: InForce) -> List<Setting> {
  var settings = List<Setting>()
  for wish in wishes {
    option = options[wish.option % options.size]
    name = option.name
    if settings.any(setting => setting.option == name) { continue }

    texts = List.filled_by(wish.count, at => values[(wish.first + at) % values.size])
    if texts.is_empty() {
      settings.push(Setting.off(name))
      _ = state.swap_remove(name)
    } else if option.takes is :list {
      settings.push(Setting.list(name, texts))
      state[name] = texts
    } else if option.takes is :text {
      settings.push(Setting.text(name, texts[0]))
      state[name] = [texts[0]]
    } else if option.takes is :nothing {
      settings.push(Setting.on(name))
      state[name] = ["on"]
    } else {
      settings.push(Setting.integer(name, wish.first))
      state[name] = ["{wish.first}"]
    }
  }

  settings
}

// Whether the tool has no way to be given all of `run` in one invocation, however long.
pub fn needs_two_invocations(dialect: Dialect, run: [Seen]) -> Bool {
  var is_after_marker = false
  for at in 1..run.size {
    before = run[at - 1]
    after = run[at]
    if ["-O", "-I", "-l"].any(option => values_of(before, option) != values_of(after, option)) {
      return true
    }

    if before.in_force.has("-C") and not after.in_force.has("-C") { return true }

    kept = values_of(before, "-k")
    if values_of(after, "-k").first_items(kept.size) != kept { return true }

    if dialect is :late_marker and before.operand.starts_with("-") and before.operand != "-" {
      is_after_marker = true
    }

    needs_switch = after.in_force.has("-n")
      or ["-x", "--skip", "-C", "-k"].any(
        option => values_of(before, option) != values_of(after, option)
      )
    if is_after_marker and needs_switch { return true }
  }

  false
}

fn has_sticky(in_force: InForce) -> Bool { in_force.has("-x") or in_force.has("--skip") }

// Whether the tool has no way to undo this operand's settings before another operand.
pub fn leaves_setting_on(dialect: Dialect, seen: Seen) -> Bool {
  needs_marker = dialect is :late_marker and seen.operand.starts_with("-") and seen.operand != "-"
  seen.in_force.has("-C") or seen.in_force.has("-k") or (needs_marker and has_sticky(seen.in_force))
}

fn values_of(seen: Seen, option: Str) -> List<Text> { seen.in_force.get(option) else [] }
