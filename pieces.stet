// An invocation's arguments, divided into what the tool takes them for. Only claims use this.

import ./quoting { FileSyntax }
import ./spellings { Values }
import ./tools { Tool }

// An option is named by its index in `tool.options`.
pub spec type Piece =
  // The option's switch, once for each of the values.
  | switches(Int, Values)
  | reset(Int)
  | marker
  | operand(List<u8>)
  // An operand that's the value of the tool's option for operands.
  | operand_value(List<u8>)
  // The switch and the path of a list of operands.
  | list(OperandList)

// The entries aren't among the arguments. The companions come before the list that `is_first`.
pub spec data OperandList { path: List<u8>, entries: List<List<u8>>, is_first: Bool }

pub spec fn Piece.arguments(self, tool: Tool) -> [[u8]] {
  match self {
    :switches(index, values) if tool.options.get(index) is some(option) =>
      spellings.switches(option, values)
    :reset(index)
      if tool.options.get(index) is some(option)
        and option.scope is :sticky(reset) | :bracketed(reset) => reset
    :marker if tool.operands is :after_marker(marker) => [marker]
    :operand(text) => [text]
    :operand_value(text)
      if tool.operands is :escaped_by(name, spelling) | :introduced_by(name, spelling) =>
        spellings.with_value(name, spelling, text)
    :list(list) if tool.operand_lists is some(support) => {
      companions: [[u8]] = if list.is_first { support.companions } else { [] }
      companions + spellings.with_value(support.name, support.spelling, list.path)
    }
    else => []
  }
}

pub spec fn arguments_of(tool: Tool, pieces: [Piece]) -> [[u8]] {
  pieces.flat_map(piece => piece.arguments(tool))
}

pub spec fn operand_count(pieces: [Piece]) -> Int {
  pieces.count(piece => piece is :operand(_) | :operand_value(_))
}

pub proof fn arguments_join(tool: Tool, first: [Piece], second: [Piece]) {
  about arguments_of(tool, first + second)
  claim arguments_of(tool, first + second) == arguments_of(tool, first) + arguments_of(tool, second)
}

// `text` is the pieces' arguments as they're written in an argument file.
pub spec fn are_in_file(tool: Tool, syntax: FileSyntax, pieces: [Piece], text: [u8]) -> Bool {
  quoting.holds(syntax, text, arguments_of(tool, pieces))
}

pub proof fn file_join(
  tool: Tool,
  syntax: FileSyntax,
  first: [Piece],
  text: [u8],
  second: [Piece],
  more: [u8],
) {
  require are_in_file(tool, syntax, first, text), are_in_file(tool, syntax, second, more)
  claim are_in_file(tool, syntax, first + second, text + more)
}
