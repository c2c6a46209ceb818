// Tries every reset of up to three words, in a small world whose switches are made to collide. Each
// has to be refused, or else give a plan that the tool would read as it was meant.

import arglist { Job, Kind, Operand, OperandStyle, Option, Setting, Spelling, Tool }
import ./helpers { roomy }

const words: List<Text> = ["-A", "-a", "-ax", "x", "--", "-O", "-Ox", "-O=x", "-ix", "-"]

fn all_resets() -> List<List<Text>> {
  var resets: List<List<Text>> = words.map(word => [word])
  for _ in 0..2 {
    resets = words.flat_map(word => [[word]] + resets.map(rest => [word] + rest))
  }

  resets
}

// An operand, and the values of -a and -O that it has. A flag's value is "on".
data Seen { operand: Text, sticky: Text?, other: Text? }

// Reads arguments as the tool would, with nothing of the package's. It looks for its marker and its
// declared switches first. Any other switch resets -a, and takes each "x" or "-" that follows.
fn parse(tool: Tool, arguments: [Text]) -> List<Seen> {
  var switches = copy tool.options
  if tool.operands is :escaped_by(name, spelling) {
    switches.push(Option { name, takes: :text, spelling })
  }

  var seen = List<Seen>(), sticky: Text? = none, other: Text? = none, options_ended = false, at = 1
  while at < arguments.size {
    argument = arguments[at]
    at += 1
    if options_ended or argument == "-" or not argument.starts_with("-") {
      seen.push(Seen { operand: argument, sticky, other })
    } else if tool.operands is :after_marker(marker) and argument == marker {
      options_ended = true
    } else if switches.first_where(one => is_use_of(one, argument)) is some(switch) {
      var value = argument[2..].trim_prefix("=")
      if switch.takes is :nothing {
        value = "on"
      } else if argument == switch.name {
        value = arguments[at]
        at += 1
      }

      match switch.name {
        "-i" => seen.push(Seen { operand: value, sticky, other })
        "-O" => other = value
        else => sticky = if words.has(value) { none } else { value }
      }
    } else {
      sticky = none
      while at < arguments.size and arguments[at] is "x" | "-" { at += 1 }
    }
  }

  seen
}

fn is_use_of(option: Option, argument: Str) -> Bool {
  if argument == option.name { return true }
  match (option.takes, option.spelling) {
    (:nothing, _) | (_, :separate) => false
    (_, :joined) => argument.starts_with(option.name)
    (_, :equals) => argument.starts_with("{option.name}=")
  }
}

table Shape | takes: Kind | spelling: Spelling {
  flag      | :nothing    | :separate
  separate  | :text       | :separate
  joined    | :text       | :joined
  equals    | :text       | :equals
}

test "a reset is refused unless the tool would only take it for that" {
  shape = each(Shape.all)
  other_shape = each(Shape.all)
  style: OperandStyle = each(:plain, :after_marker("--"), :escaped_by("-i", :joined))
  other = Option { name: "-O", takes: other_shape.takes, spelling: other_shape.spelling }
  setting = if shape is :flag { Setting.on("-a") } else { Setting.text("-a", "on") }
  job = Job {
    operands: [Operand.path("p", [setting]), Operand.path("q"), Operand.path("r", [setting])],
  }

  expected = [
    Seen { operand: "p", sticky: "on", other: none },
    Seen { operand: "q", sticky: none, other: none },
    Seen { operand: "r", sticky: "on", other: none },
  ]
  for reset in all_resets() {
    sticky = Option {
      name: "-a",
      takes: shape.takes,
      spelling: shape.spelling,
      scope: :sticky(reset),
    }

    tool = Tool { command: ["tool"], options: [other, sticky], operands: style }
    planned = arglist.plan(tool, job, roomy) catch refusal {
      is_harmless = reset[0] == "-A" and reset.all(word => word is "-A" | "x" | "-")
      expect refusal is :bad_tool(_, _) and not is_harmless
      continue
    }

    expect (reset, planned.flat_map(one => parse(tool, one.arguments))) == (reset, expected)
  }
}

fn spelled(spelling: Spelling, value: Str) -> List<Text> {
  match spelling {
    :separate => ["-a", value]
    :joined => ["-a{value}"]
    :equals => ["-a={value}"]
  }
}

// The items that the last operand has, in a tool that takes a value of -a in any spelling, as most
// do. The value `emptying` empties the list.
fn items_in_force(arguments: [Text], emptying: Str) -> List<Text> {
  var items = List<Text>(), at = 1
  while arguments[at].strip_prefix("-a") is some(attached) {
    if attached.is_empty() { at += 1 }
    value = if attached.is_empty() { arguments[at][..] } else { attached.trim_prefix("=") }
    if value == emptying { items.clear() } else { items.push(value) }
    at += 1
  }

  items
}

test "a list is refused just when an item would empty it, however it and its reset are spelled" {
  spelling = each(Spelling.all)
  reset_spelling = each(Spelling.all)
  emptying = each("none", "")
  item = each("none", "no", "nones", "")

  // A joined value can't be empty, which has its own tests.
  if spelling is :joined and item.is_empty() { return }
  if reset_spelling is :joined and emptying.is_empty() { return }

  own = spelled(reset_spelling, emptying)
  reset = each(own, ["-A"] + own, own + ["-A"])
  option = Option { name: "-a", takes: :list, spelling, scope: :sticky(reset) }
  job = Job { operands: [Operand.path("p", [Setting.list("-a", ["first", item])])] }
  planned = arglist.plan(Tool { command: ["tool"], options: [option] }, job, roomy) catch refusal {
    expect refusal == :bad_setting(0, "-a", :would_be_misread) and item == emptying
    return
  }

  expect items_in_force(planned[0].arguments, emptying) == ["first", item]
}
