// Checks a tool's description.

part of tools

// What the proofs need of a description.
internal spec fn Tool.is_coherent(self) -> Bool {
  every at, option in @options {
    (every earlier in 0..at { @options[earlier].name != option.name })
      and (if option.scope is :sticky(reset) | :bracketed(reset) { not reset.is_empty() })
      and if @operands is :after_marker(_) { option.scope is not :after_operands | :bracketed(_) }
  }
}

// Nothing comes between the operands of a sole list, and no marker comes before a positional one.
internal spec fn Tool.suits_its_lists(self) -> Bool {
  support = @operand_lists else return true
  match support.kind {
    :sole => every option in @options { option.scope is :invocation | :after_operands }
    :positional => @operands is not :after_marker(_)
  }
}

// Refuses a description under which the rules couldn't be kept.
internal fn Tool.check(self) fails Refusal {
  claim if succeeds { @is_coherent() and @suits_its_lists() }
  claim if succeeds and @always_prefixes_paths {
    @path_prefix is some(prefix) and not prefix.is_empty()
  }

  claim if fails refusal { refusal is :bad_tool(_, _) }

  @check_command()
  @check_prefixes()
  @check_resets()
  @check_switches()
  @check_marker()
  @check_lists()
}

fn Tool.check_command(self) fails Refusal {
  if @command.is_empty() or @command[0].is_empty() { fail Refusal.bad_tool("", :no_program) }
  for word in @command {
    if word.has(0) { fail Refusal.bad_tool(word, :would_be_misread) }
  }
}

fn Tool.check_prefixes(self) fails Refusal {
  if @always_prefixes_paths and @path_prefix is none | some("") {
    fail Refusal.bad_tool("", :no_path_prefix)
  }

  if @argument_files is some(files) and (files.prefix.is_empty() or files.prefix.has(0)) {
    fail Refusal.bad_tool(files.prefix, :would_be_misread)
  }
}

fn Tool.check_resets(self) fails Refusal {
  claim if succeeds {
    every option in @options { option.reset() is not some([]) }
  }

  for option in @options {
    reset = option.reset() else continue
    if reset.is_empty() { fail Refusal.bad_tool(option.name, :empty_reset) }
    if reset.first_where(word => not @arrives_intact(word)) is some(word) {
      fail Refusal.bad_tool(word, :would_be_misread)
    }

    for word in @reset_switches(option) {
      if @mistakes_reset(option, word) { fail Refusal.bad_tool(word, :used_twice) }
    }
  }
}

// Each switch has to mean just one thing.
fn Tool.check_switches(self) fails Refusal {
  claim if succeeds {
    every at, option in @options {
      every earlier in 0..at { @options[earlier].name != option.name }
    }
  }

  names = @switch_names()
  var seen = Set<Text>()
  for at, name in names {
    invariant every earlier in 0..at { seen.has(names[earlier]) }

    if seen.has(name) { fail Refusal.bad_tool(name, :used_twice) }
    seen.add(name)
    @check_switch(name)
  }
}

fn Tool.check_switch(self, name: Str) fails Refusal {
  // Operands are only kept from looking like options, so one could pose as any other switch.
  if not @option_prefixes.any(prefix => name.starts_with(prefix)) {
    fail Refusal.bad_tool(name, :no_option_prefix)
  }

  if not @arrives_intact(name) { fail Refusal.bad_tool(name, :would_be_misread) }

  // A "-" that's a switch by itself, as in `env -`, can't also be the operand for standard input.
  if @is_stream(name)
      and not @options.any(option => option.name == name and option.has_attached_value()) {
    fail Refusal.bad_tool(name, :used_twice)
  }
}

fn Tool.check_marker(self) fails Refusal {
  claim if succeeds and @operands is :after_marker(_) {
    every option in @options { option.scope is not :after_operands | :bracketed(_) }
  }

  if @marker() is not none
      and @options.first_where(option => option.scope is :after_operands | :bracketed(_))
        is some(late) {
    fail Refusal.bad_tool(late.name, :follows_marker)
  }
}

fn Tool.check_lists(self) fails Refusal {
  claim if succeeds { @suits_its_lists() }

  support = @operand_lists else return
  match support.kind {
    :sole => {
      if @options.first_where(option => option.goes_between_operands()) is some(between) {
        fail Refusal.bad_tool(between.name, :splits_sole_list)
      }
    }
    :positional => {
      if @marker() is not none { fail Refusal.bad_tool(support.name, :list_follows_marker) }
    }
  }
}

// The names of the declared switches, with the switches of the resets just after the options'.
fn Tool.switch_names(self) -> List<Text> {
  claim result.size >= @options.size and every at, option in @options { result[at] == option.name }

  var names = List<Text>(), others = List<Text>()
  @each_switch(switch => if switch.option is none {
    others.push(switch.name)
  } else {
    names.push(switch.name)
  })

  for option in @options { names.append(@reset_switches(option)) }
  names + others
}

// The words of an option's reset that have to be switches of their own. That's all but the values,
// and the option's own switch where it's given one, as in `-x none`.
fn Tool.reset_switches(self, option: Option) -> List<Text> {
  reset = option.reset() else return []
  var switches = List<Text>(), is_own_value = false, may_be_value = false
  for at, word in reset {
    if is_own_value {
      is_own_value = false
      may_be_value = false
    } else if word == option.name
        and option.takes is not :nothing
        and not @is_stream(word)
        and at + 1 < reset.size {
      is_own_value = true
    } else if @looks_like_option(word) or not may_be_value {
      // The description doesn't say whether this switch takes values. So a word after it that
      // looks like an option has to be harmless as one.
      switches.push_unique(word)
      may_be_value = not Switch.of(option).attaches(word)
    }
  }

  switches
}

// Whether the tool could take a switch of the option's reset for another switch with a value, as it
// would "-Ox" for "-O". If the option's own name begins with that switch too, as "-Wl,-Bstatic"
// does with "-W", the description already says that the tool picks out the longer ones there.
fn Tool.mistakes_reset(self, option: Option, word: Str) -> Bool {
  @any_switch(other => {
    is_own = other.option is not none and other.name == option.name
    other.attaches(word) and not other.attaches(option.name) and not is_own
  })
}
