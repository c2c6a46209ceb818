// A job's leading or trailing operands, and the switches that give them their settings.

part proofs/fixed_operands

import ./changes { Gap }
import ./jobs { Operand }
import ./operands { Spelled }
import ./options { Option }
import ./pieces { Piece, arguments_of }
import ./refusals { Refusal }
import ./settings { Needs, SpelledSetting }
import ./spellings { Values, asked_of_fixed }
import ./tools { Tool }
import ./transitions { all_changes, can_change, defaults }

pub type Side = leading | trailing

pub data FixedOperands {
  spelled: List<Spelled>,
  // Those of the operand in the same place.
  settings: List<List<SpelledSetting>>,
  // They're the same in every invocation, so they're only worked out once. The first trailing
  // operand's sticky switches aren't among them, since those depend on the operand before it.
  arguments: List<Text> = [],
}

// A function that has a `proved require` isn't `pub`, or every program that imports the package
// would have to prove it again in order to be released.
internal fn FixedOperands.new(tool: Tool, given: [Operand], side: Side) -> FixedOperands
    fails Refusal {
  proved require tool.is_coherent()
  claim if succeeds {
    result.stand_for(tool, given) and result.are_written(tool, given, side)
  }

  claim if fails refusal {
    blames_setting(refusal, given)
      or (refusal is :unsafe_fixed_operand(_)
        and any operand in given { not spellings.is_ordinary(tool, operand.word) })
  }

  var fixed = FixedOperands {
    spelled: operands.spell_fixed(tool, given.map(operand => operand.word)),
    settings: given.map(operand => spell_settings(tool, operand)),
  }

  var arguments = List<Text>()
  for at, operand in fixed.spelled {
    invariant arguments == arguments_of(tool, pieces_of(tool, fixed.spelled, given, side, at))
    invariant every done in 1..at { can_follow(tool, given, done) }

    if at > 0 or side is :leading { arguments.append(fixed.sticky_switches(tool, given, at)) }
    arguments.append(fixed.next_operand_switches(tool, given, at))
    operand.write(edit arguments)
  }

  if side is :trailing { arguments.append(fixed.final_resets(tool, given)) }
  fixed.arguments = arguments
  fixed
}

fn spell_settings(tool: Tool, operand: Operand) -> List<SpelledSetting> fails Refusal {
  proved require tool.is_coherent()
  claim if succeeds {
    settings.are_spelled(tool, operand.settings, result)
      and spellings.sets_no_whole_option(tool, operand)
  }

  claim if fails refusal { blames_setting(refusal, [operand]) }

  text = operand.word.contents()
  spelled = settings.spell_all(tool, operand.settings, none) catch :bad_setting(_, name, problem) {
    fail Refusal.bad_fixed_setting(text, name, problem)
  }

  for setting in spelled {
    option = tool.options[setting.option]
    if not option.goes_between_operands() {
      fail Refusal.bad_fixed_setting(text, option.name, :whole_invocation)
    }
  }

  spelled
}

pub fn FixedOperands.is_empty(self) -> Bool { @spelled.is_empty() }

pub fn FixedOperands.has_settings_at(self, at: Int) -> Bool { @settings.get(at) is some([_, ..]) }

// The settings that operand `at` needs. They're the defaults if there's no such operand.
pub fn FixedOperands.needs(self, at: Int) -> Needs { Needs { own: @settings.get(at) else [] } }

pub fn FixedOperands.last_needs(self) -> Needs { @needs(@settings.size - 1) }

pub fn FixedOperands.wanted(self, at: Int, option: Size) -> [Text] { @needs(at).of(option) }

pub fn FixedOperands.last_wanted(self, option: Size) -> [Text] { @last_needs().of(option) }

// What takes the options that stay in force from the previous operand's settings to those of `at`.
fn FixedOperands.sticky_switches(self, tool: Tool, given: [Operand], at: Size) -> List<Text>
    fails Refusal {
  proved require tool.is_coherent() and @stand_for(tool, given)

  spec before = sticky_at(tool, given, at - 1)
  spec after = sticky_at(tool, given, at)

  claim if succeeds {
    can_follow(tool, given, at) and result == arguments_of(tool, all_changes(tool, before, after))
  }

  claim if fails refusal { blames_setting(refusal, given) }

  gap = Gap { follows: :fixed_operand, before: @needs(at - 1), after: @needs(at) }
  gap.sticky_switches(tool, proof_only(before), proof_only(after)) catch stuck {
    name = tool.options[stuck.option].name
    fail Refusal.bad_fixed_setting(given[at - 1].word.contents(), name, :stays_on)
  }
}

fn FixedOperands.next_operand_switches(self, tool: Tool, given: [Operand], at: Size) -> List<Text> {
  proved require tool.is_coherent() and @stand_for(tool, given)

  spec after = next_operand_at(tool, given, at)

  claim result == arguments_of(tool, all_changes(tool, defaults(tool), after))

  var arguments = List<Text>()
  for index, option in tool.options {
    invariant arguments
      == arguments_of(tool, transitions.changes(tool, defaults(tool), after, index))

    proof wanted_is_asked(self, tool, given, at, index)
    if option.scope is :next_operand { arguments.extend(@wanted(at, index)) }
  }

  arguments
}

// A `:bracketed` option can't be left on after the last trailing operand either.
fn FixedOperands.final_resets(self, tool: Tool, given: [Operand]) -> List<Text> {
  proved require tool.is_coherent() and @stand_for(tool, given)
  claim result == arguments_of(tool, final_pieces(tool, given))

  spec before = bracketed_at(tool, given, given.size - 1)
  var arguments = List<Text>()
  for index, option in tool.options {
    invariant arguments
      == arguments_of(tool, transitions.changes(tool, before, defaults(tool), index))

    proof wanted_is_asked(self, tool, given, given.size - 1, index)
    if option.scope is :bracketed(reset) and not @last_wanted(index).is_empty() {
      arguments.extend(reset)
    }
  }

  arguments
}

// Refuses trailing operands that need a switch even when the first one's sticky settings are
// already in force, since none can follow the marker.
internal fn FixedOperands.check_after_marker(self, tool: Tool, given: [Operand]) fails Refusal {
  proved require tool.is_coherent() and @stand_for(tool, given)
  claim if succeeds { need_no_switches(tool, given) }
  claim if fails refusal { blames_setting(refusal, given) }

  for at, operand in given {
    for index, option in tool.options {
      invariant every one in tool.options[..index] { needs_no_switch(given, at, one) }

      proof {
        wanted_is_asked(self, tool, given, 0, index)
        wanted_is_asked(self, tool, given, at, index)
        transitions.compare_by_arguments(
          option,
          asked_of_fixed(given, 0, option),
          asked_of_fixed(given, at, option),
        )
      }

      in_force = if option.scope is :next_operand { [] } else { @wanted(0, index) }
      wanted = @wanted(at, index)
      if wanted == in_force { continue }
      if wanted.is_empty() {
        fail Refusal.bad_fixed_setting(given[0].word.contents(), option.name, :stays_on)
      }

      fail Refusal.bad_fixed_setting(operand.word.contents(), option.name, :follows_marker)
    }
  }
}
