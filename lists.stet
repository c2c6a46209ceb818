// How a tool reads operands from a list, as with tar's "-T".

import ./options { Spelling }
import ./quoting

pub data ListSupport {
  // The switch that names a list, without the list's path.
  name: Text,
  spelling: Spelling = :separate,
  // Switches that say how lists are read, such as "--null". They're written before the first.
  companions: List<Text> = [],
  ending: EntryEnding,
  // The tool takes an entry that begins with one of these for something else.
  special_beginnings: List<Text> = [],
  kind: ListKind,
}

// What follows each entry, including the last.
pub type EntryEnding = nul | line_feed

pub type ListKind =
  // The tool takes one list in place of all of its operands, as git and sort do.
  | sole
  // It takes any number, and reads each where it stands, as tar does.
  | positional

internal fn EntryEnding.text(self) -> Str {
  match self {
    :nul => "\0"
    :line_feed => "\n"
  }
}

// Whether the tool would read `entry` as it's written.
internal fn ListSupport.holds(self, entry: Str) -> Bool {
  if entry.is_empty() { return false }
  if @special_beginnings.any(beginning => entry.starts_with(beginning)) { return false }
  match @ending {
    :nul => true
    :line_feed => {
      // Some readers trim each line.
      is_padded = entry[0] is ' ' | '\t' or entry[entry.size - 1] is ' ' | '\t'
      not is_padded and not quoting.has_byte_order_mark(entry) and not quoting.has_line_break(entry)
    }
  }
}
