// What a plan is made of.

import ./limits { Limit }
import ./quoting
import ./tools { Tool }

// The operands `job.operands[from..to]`.
pub data Span { from: Size, to: Size }

pub data Invocation {
  // The program comes first.
  arguments: List<Text>,
  operands: Span,
  // Save these before the invocation is run. They're all argument files, which hold all of its
  // operands, or all lists, which may leave some on the command line.
  files: List<ArgumentFile> = [],
}

// A file of arguments, or a list of operands.
pub data ArgumentFile { path: Text, contents: Text, operands: Span }

// The arguments as one string for CreateProcess, quoted for a program that splits it as Microsoft's
// C runtime does. It isn't safe for cmd.exe, or for a .bat or .cmd file.
pub fn Invocation.windows_command_line(self) -> Text {
  // With its NUL, it's as long as the limit counts.
  claim if not @arguments.is_empty() {
    result.utf16_size() + 1 == Limit.windows().total(@arguments)
  }

  quoting.windows_command_line(@arguments)
}

// Each of the operands in `from..to` is in exactly one of the spans, in order, and none is empty.
pub spec fn cover(spans: [Span], from: Int, to: Int) -> Bool {
  if spans.is_empty() { return from == to }
  spans[0].from == from
    and spans[spans.size - 1].to == to
    and (every span in spans { span.from < span.to })
    and (every at in 1..spans.size { spans[at].from == spans[at - 1].to })
}

// If the invocation has files, they cover its operands, and none is too large for the tool.
pub spec fn Invocation.has_sound_files(self, tool: Tool) -> Bool {
  if @files.is_empty() { return true }
  support = tool.argument_files else return false
  cover(@files.map(file => file.operands), @operands.from, @operands.to)
    and if support.max_bytes is some(most) {
      every file in @files { file.contents.size <= most }
    }
}

// Each of the files has some of the operands in `from..to`, in order, and no two have the same one.
pub spec fn are_among(files: [ArgumentFile], from: Int, to: Int) -> Bool {
  (every file in files { from <= file.operands.from < file.operands.to <= to })
    and every at in 1..files.size { files[at - 1].operands.to <= files[at].operands.from }
}

// The files' ranges suit the tool's lists. A sole list has all of the invocation's operands.
pub spec fn Invocation.has_sound_lists(self, tool: Tool) -> Bool {
  support = tool.operand_lists else return false
  are_among(@files, @operands.from, @operands.to)
    and if support.kind is :sole { @files.size == 1 and @files[0].operands == @operands }
}
