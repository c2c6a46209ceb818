// Which resets are refused, and which values are refused because they would spell one.

import arglist { Job, Kind, Operand, OperandStyle, Option, Setting, Spelling, Tool }
import ./fixtures { sticky_cc }
import ./helpers { job_of, lines, paths, roomy }

fn with_reset(reset: List<Text>) -> List<Text> {
  option = Option { name: "-z", scope: :sticky(reset) }
  lines(Tool { ..sticky_cc, options: sticky_cc.options + [option] }, Job { operands: [] })
}

test "a reset has to be a switch that only resets its own option" {
  expect with_reset([]) fails :bad_tool("-z", :empty_reset)
  expect with_reset(["-z"]) fails :bad_tool("-z", :used_twice)
  expect with_reset(["-S"]) fails :bad_tool("-S", :used_twice)
  expect with_reset(["-x", "none"]) fails :bad_tool("-x", :used_twice)
  expect with_reset(["-z", "off"]) fails :bad_tool("-z", :used_twice)
  expect with_reset(["+z"]) fails :bad_tool("+z", :no_option_prefix)
  expect with_reset(["-Z", "\0"]) fails :bad_tool("\0", :would_be_misread)
}

test "a reset can't be a switch that would swallow the operand after it" {
  tool = Tool {
    ..sticky_cc,
    options: [Option { name: "-x", takes: :text, scope: :sticky(["-x"]) }],
  }

  expect lines(tool, Job { operands: [] }) fails :bad_tool("-x", :used_twice)
}

// Plans a, b and c for a tool whose -a has this reset. Only b is without -a.
fn around_reset(reset: List<Text>, style: OperandStyle = :after_marker("--")) -> List<Text> {
  options = [
    Option { name: "-O", takes: :text, spelling: :joined },
    Option { name: "--std", takes: :text, spelling: :equals },
    Option { name: "-a", scope: :sticky(reset) },
    Option { name: "-s", scope: :sticky(["-S", "-T"]) },
  ]
  job = job_of([[Setting.on("-a")], [], [Setting.on("-a")]])
  lines(Tool { command: ["cc"], options, operands: style }, job)
}

test "no later word of a reset can be another switch" {
  word = each("--", "-O", "-a", "-s", "-S", "-T")
  expect around_reset(["-A", word]) fails :bad_tool(named, :used_twice) and named == word
}

test "no word of a reset can be another switch with a value" {
  expect around_reset(each(["-Ox"], ["-A", "-Ox"])) fails :bad_tool("-Ox", :used_twice)
  expect around_reset(["--std=c"]) fails :bad_tool("--std=c", :used_twice)
  expect around_reset(["-ix"], :introduced_by("-i", :joined)) fails :bad_tool("-ix", :used_twice)
  expect around_reset(["-i=x"], :escaped_by("-i", :equals)) fails :bad_tool("-i=x", :used_twice)
}

test "a reset can have switches and values of its own" {
  reset: List<Text> = each(["-A", "off"], ["-A", "-"], ["-A", "-B", "-A", "-C"], ["--stdc"])
  expect around_reset(reset) == ["cc -a a {reset.join(" ")} b -a c"]
}

test "a reset can begin with another switch if its own option does" {
  options = [
    Option { name: "-W", takes: :list, spelling: :joined },
    Option { name: "-Wl,-Bstatic", scope: :sticky(["-Wl,-Bdynamic"]) },
  ]
  job = Job {
    ..job_of([[Setting.on("-Wl,-Bstatic")], []]),
    settings: [Setting.list("-W", ["all"])],
  }

  expect lines(Tool { ..sticky_cc, options }, job) == ["cc -Wall -Wl,-Bstatic a -Wl,-Bdynamic b"]
}

test "a reset can begin with the option for operands if its own option does" {
  options = [Option { name: "-inline", scope: :sticky(["-inline-off"]) }]
  tool = Tool { ..sticky_cc, options, operands: :introduced_by("-i", :joined) }
  expect lines(tool, job_of([[Setting.on("-inline")], []])) == ["cc -inline -ia -inline-off -ib"]
}

fn with_own_reset(name: Str, spelling: Spelling, reset: List<Text>) -> List<Text> {
  option = Option { name, takes: :text, spelling, scope: :sticky(reset) }
  lines(Tool { ..sticky_cc, options: [option] }, job_of([[Setting.text(name, "c")], []]))
}

test "a reset by the option's own value can't add an operand, or swallow one" {
  expect with_own_reset("-x", :separate, ["-x", "--"]) == ["cc -x c a -x -- b"]
  expect with_own_reset("-x", :joined, ["-xnone"]) == ["cc -xc a -xnone b"]
  expect with_own_reset("-x", :separate, ["-x", "none", "z"]) fails :bad_tool(
    "z",
    :no_option_prefix,
  )
  expect with_own_reset("-x", :joined, ["-xnone", "z"]) fails :bad_tool("z", :no_option_prefix)
  expect with_own_reset("-x", :separate, ["-X", "-x"]) fails :bad_tool("-x", :used_twice)
  expect with_own_reset("-", :joined, ["-", "none"]) fails :bad_tool("-", :used_twice)
}

test "a bad reset is named before a fault in the option for operands" {
  expect around_reset(["+A"], :after_marker("end")) fails :bad_tool("+A", :no_option_prefix)
  expect around_reset(["-a=x"], :escaped_by("-a", :equals)) fails :bad_tool("-a=x", :used_twice)
}

// A small world whose switches are made to collide. Every reset of up to three of these words has
// to be refused, or else give a plan that the tool would read as it was meant.
const words: List<Text> = ["-A", "-a", "-ax", "x", "--", "-O", "-Ox", "-O=x", "-ix", "-"]

fn all_resets() -> List<List<Text>> {
  var resets: List<List<Text>> = words.map(word => [word])
  for _ in 0..2 {
    resets = words.flat_map(word => [[word]] + resets.map(rest => [word] + rest))
  }

  resets
}

// An operand, and the values of -a and -O that it has. A flag's value is "on".
data Seen { operand: Text, sticky: Text?, other: Text? }

// Reads arguments as the tool would, with nothing of the package's. It looks for its marker and its
// declared switches first. Any other switch resets -a, and takes each "x" or "-" that follows.
fn parse(tool: Tool, arguments: [Text]) -> List<Seen> {
  var switches = copy tool.options
  if tool.operands is :escaped_by(name, spelling) {
    switches.push(Option { name, takes: :text, spelling })
  }

  var seen = List<Seen>(), sticky: Text? = none, other: Text? = none, options_ended = false, at = 1
  while at < arguments.size {
    argument = arguments[at]
    at += 1
    if options_ended or argument == "-" or not argument.starts_with("-") {
      seen.push(Seen { operand: argument, sticky, other })
    } else if tool.operands is :after_marker(marker) and argument == marker {
      options_ended = true
    } else if switches.first_where(one => is_use_of(one, argument)) is some(switch) {
      var value = argument[2..].trim_prefix("=")
      if switch.takes is :nothing {
        value = "on"
      } else if argument == switch.name {
        value = arguments[at]
        at += 1
      }

      match switch.name {
        "-i" => seen.push(Seen { operand: value, sticky, other })
        "-O" => other = value
        else => sticky = if words.has(value) { none } else { value }
      }
    } else {
      sticky = none
      while at < arguments.size and arguments[at] is "x" | "-" { at += 1 }
    }
  }

  seen
}

fn is_use_of(option: Option, argument: Str) -> Bool {
  if argument == option.name { return true }
  match (option.takes, option.spelling) {
    (:nothing, _) | (_, :separate) => false
    (_, :joined) => argument.starts_with(option.name)
    (_, :equals) => argument.starts_with("{option.name}=")
  }
}

table Shape | takes: Kind | spelling: Spelling {
  flag      | :nothing    | :separate
  separate  | :text       | :separate
  joined    | :text       | :joined
  equals    | :text       | :equals
}

test "a reset is refused unless the tool would only take it for that" {
  shape = each(Shape.all)
  other_shape = each(Shape.all)
  style: OperandStyle = each(:plain, :after_marker("--"), :escaped_by("-i", :joined))
  other = Option { name: "-O", takes: other_shape.takes, spelling: other_shape.spelling }
  setting = if shape is :flag { Setting.on("-a") } else { Setting.text("-a", "on") }
  job = Job {
    operands: [Operand.path("p", [setting]), Operand.path("q"), Operand.path("r", [setting])],
  }

  expected = [
    Seen { operand: "p", sticky: "on", other: none },
    Seen { operand: "q", sticky: none, other: none },
    Seen { operand: "r", sticky: "on", other: none },
  ]
  for reset in all_resets() {
    sticky = Option {
      name: "-a",
      takes: shape.takes,
      spelling: shape.spelling,
      scope: :sticky(reset),
    }

    tool = Tool { command: ["tool"], options: [other, sticky], operands: style }
    planned = arglist.plan(tool, job, roomy) catch refusal {
      is_harmless = reset[0] == "-A" and reset.all(word => word is "-A" | "x" | "-")
      expect refusal is :bad_tool(_, _) and not is_harmless
      continue
    }

    expect (reset, planned.flat_map(one => parse(tool, one.arguments))) == (reset, expected)
  }
}

test "a joined value is passed even if it begins with an equals sign, or spells its own reset" {
  option = Option { name: "-o", takes: :text, spelling: :joined, scope: :sticky(["-off"]) }
  tool = Tool { command: ["t"], options: [option] }
  expect lines(tool, job_of([[Setting.text("-o", "=x")]])) == ["t -o=x a"]
  expect lines(tool, job_of([[Setting.text("-o", "ff")]])) == ["t -off a"]
}

test "a value can't spell another option's reset" {
  tool = Tool {
    ..sticky_cc,
    options: sticky_cc.options + [Option { name: "-", takes: :text, spelling: :joined }],
  }

  job = Job { settings: [Setting.text("-", "S")], operands: paths(["a"]) }
  expect lines(tool, job) fails :bad_setting(none, "-", :would_be_misread)
}

test "an item of a list can't spell the list's reset" {
  tool = Tool {
    ..sticky_cc,
    options: [Option { name: "-e", takes: :list, scope: :sticky(["-e", "none"]) }],
  }

  job = job_of([[Setting.list("-e", ["1", "none"])]])
  expect lines(tool, job) fails :bad_setting(some(0), "-e", :would_be_misread)
}

test "a value can't spell a later word of another option's reset" {
  options = [
    Option { name: "-", takes: :text, spelling: :joined },
    Option { name: "-s", scope: :sticky(["-S", "-T"]) },
  ]
  job = Job { settings: [Setting.text("-", "T")], operands: paths(["a"]) }
  expect lines(Tool { ..sticky_cc, options }, job) fails :bad_setting(none, "-", :would_be_misread)
}

test "an item of a list can't be a value in the list's reset, however that's written" {
  reset: List<Text> = each(["-e", "none"], ["-enone", "-F"], ["-F", "-e", "none"])
  option = Option { name: "-e", takes: :list, spelling: :joined, scope: :sticky(reset) }
  tool = Tool { ..sticky_cc, options: [option] }
  expect lines(tool, job_of([[Setting.list("-e", ["1", "2"])]])) == ["cc -e1 -e2 a"]

  job = job_of([[Setting.list("-e", ["1", "none"])]])
  expect lines(tool, job) fails :bad_setting(some(0), "-e", :would_be_misread)
}

test "an item can't be the value of a reset that's spelled another way than the list is" {
  option = Option { name: "--skip", takes: :list, scope: :sticky(["--skip=none"]) }
  job = job_of([[Setting.list("--skip", ["p", "none"])]])
  expect lines(Tool { ..sticky_cc, options: [option] }, job) fails :bad_setting(
    some(0),
    "--skip",
    :would_be_misread,
  )
}

fn spelled(spelling: Spelling, value: Str) -> List<Text> {
  match spelling {
    :separate => ["-a", value]
    :joined => ["-a{value}"]
    :equals => ["-a={value}"]
  }
}

// The items that the last operand has, in a tool that takes a value of -a in any spelling, as most
// do. The value `emptying` empties the list.
fn items_in_force(arguments: [Text], emptying: Str) -> List<Text> {
  var items = List<Text>(), at = 1
  while arguments[at].strip_prefix("-a") is some(attached) {
    if attached.is_empty() { at += 1 }
    value = if attached.is_empty() { arguments[at][..] } else { attached.trim_prefix("=") }
    if value == emptying { items.clear() } else { items.push(value) }
    at += 1
  }

  items
}

test "a list is refused just when an item would empty it, however it and its reset are spelled" {
  spelling = each(Spelling.all)
  reset_spelling = each(Spelling.all)
  emptying = each("none", "")
  item = each("none", "no", "nones", "")

  // A joined value can't be empty, which has its own tests.
  if spelling is :joined and item.is_empty() { return }
  if reset_spelling is :joined and emptying.is_empty() { return }

  own = spelled(reset_spelling, emptying)
  reset = each(own, ["-A"] + own, own + ["-A"])
  option = Option { name: "-a", takes: :list, spelling, scope: :sticky(reset) }
  job = Job { operands: [Operand.path("p", [Setting.list("-a", ["first", item])])] }
  planned = arglist.plan(Tool { command: ["tool"], options: [option] }, job, roomy) catch refusal {
    expect refusal == :bad_setting(0, "-a", :would_be_misread) and item == emptying
    return
  }

  expect items_in_force(planned[0].arguments, emptying) == ["first", item]
}
