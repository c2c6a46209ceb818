// A plain version of the fixed operands' arguments, in pieces, which the code is proved to follow.

part of fixed_operands

// These are the operands in `given`, none of which sets an option for a whole invocation.
pub spec fn FixedOperands.stand_for(self, tool: Tool, given: [Operand]) -> Bool {
  operands.pass_fixed(tool, @spelled, given.map(operand => operand.word))
    and @settings.size == given.size
    and every at, operand in given {
      settings.are_spelled(tool, operand.settings, @settings[at])
        and spellings.sets_no_whole_option(tool, operand)
    }
}

// The refusal gives the text of one of the operands, and an option that it sets.
pub spec fn blames_setting(refusal: Refusal, given: [Operand]) -> Bool {
  refusal is :bad_fixed_setting(text, name, _) and any operand in given {
    operand.word.contents() == text and any setting in operand.settings { setting.option == name }
  }
}

// Every option's setting, where operand `at` has its own for those that stay in force.
pub spec fn sticky_at(tool: Tool, given: [Operand], at: Int) -> [Values] {
  tool.options.map(option => {
    if spellings.stays_in_force(option) { asked_of_fixed(given, at, option) } else { [] }
  })
}

pub spec fn next_operand_at(tool: Tool, given: [Operand], at: Int) -> [Values] {
  tool.options.map(option => if option.scope is :next_operand {
    asked_of_fixed(given, at, option)
  } else {
    []
  })
}

pub spec fn bracketed_at(tool: Tool, given: [Operand], at: Int) -> [Values] {
  tool.options.map(option => if option.scope is :bracketed(_) {
    asked_of_fixed(given, at, option)
  } else {
    []
  })
}

pub spec fn can_follow(tool: Tool, given: [Operand], at: Int) -> Bool {
  every index, option in tool.options {
    can_change(option, sticky_at(tool, given, at - 1)[index], sticky_at(tool, given, at)[index])
  }
}

// Once the first operand's sticky settings are in force, none of them needs a switch.
pub spec fn need_no_switches(tool: Tool, given: [Operand]) -> Bool {
  every at in 0..given.size {
    every option in tool.options { needs_no_switch(given, at, option) }
  }
}

spec fn needs_no_switch(given: [Operand], at: Int, option: Option) -> Bool {
  asked_of_fixed(given, at, option)
    == if option.scope is :next_operand { [] } else { asked_of_fixed(given, 0, option) }
}

pub spec fn switch_pieces(tool: Tool, given: [Operand], side: Side, at: Int) -> [Piece] {
  sticky = if at > 0 or side is :leading {
    all_changes(tool, sticky_at(tool, given, at - 1), sticky_at(tool, given, at))
  } else {
    []
  }

  sticky + all_changes(tool, defaults(tool), next_operand_at(tool, given, at))
}

// The first `count` operands, each after its switches.
pub spec fn pieces_of(
  tool: Tool,
  spelled: [Spelled],
  given: [Operand],
  side: Side,
  count: Int,
) -> [Piece] {
  require 0 <= count <= spelled.size
  claim pieces.operand_count(result) == count

  if count == 0 { return [] }
  last = count - 1
  pieces_of(tool, spelled, given, side, last)
    + switch_pieces(tool, given, side, last)
    + [spelled[last].piece(tool)]
}

pub spec fn final_pieces(tool: Tool, given: [Operand]) -> [Piece] {
  all_changes(tool, bracketed_at(tool, given, given.size - 1), defaults(tool))
}

pub spec fn FixedOperands.pieces(self, tool: Tool, given: [Operand], side: Side) -> [Piece] {
  pieces_of(tool, @spelled, given, side, @spelled.size)
    + if side is :trailing { final_pieces(tool, given) } else { [] }
}

pub spec fn FixedOperands.are_written(self, tool: Tool, given: [Operand], side: Side) -> Bool {
  @arguments == arguments_of(tool, @pieces(tool, given, side))
    and every at in 1..given.size { can_follow(tool, given, at) }
}

pub proof fn wanted_is_asked(
  fixed: FixedOperands,
  tool: Tool,
  given: [Operand],
  at: Int,
  index: Size,
) {
  require tool.is_coherent(), fixed.stand_for(tool, given), index < tool.options.size

  // A proof's numbers have no limit, but `wanted` is code, which takes 64 bits. This package's
  // proofs pass without this line. Those of a program that imports it don't, as
  // test/relying_program.sh shows.
  require Int.min_value() <= at <= Int.max_value()

  spec option = tool.options[index]
  spec values = asked_of_fixed(given, at, option)

  claim spellings.suit(option, values)
    and fixed.wanted(at, index) == spellings.switches(option, values)
  claim fixed.wanted(at, index).is_empty() == values.is_empty()
}
