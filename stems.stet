// The names that a job's stem gives to its files, and what keeps those apart from its operands.

import ./invocations { ArgumentFile }
import ./jobs { Job, Operand }
import ./lists { ListSupport }
import ./refusals { Refusal }
import ./spellings { is_file_name, undotted }
import ./tools { Tool }

pub table FileKind | extension: Str {
  arguments        | ".args"
  list             | ".list"
}

fn FileKind.is_read_by(self, tool: Tool) -> Bool {
  match self {
    :arguments => tool.argument_files is not none
    :list => tool.operand_lists is not none
  }
}

// The path of a plan's file. They're numbered from 1, and both kinds share one count.
pub fn path_for(stem: Str, number: Int, kind: FileKind) -> Text {
  "{stem}.{number}{kind.extension}"
}

pub spec fn are_named(tool: Tool, stem: [u8], files: [ArgumentFile]) -> Bool {
  every file in files { is_file_name(tool, stem, file.path) }
}

// The arguments that name the list at `path`, or none if the tool would misread them.
pub fn spell_list(tool: Tool, support: ListSupport, path: Str) -> List<Text>? {
  claim if result is some(arguments) {
    arguments == spellings.with_value(support.name, support.spelling, path)
      and spellings.names_list(tool, support, path)
  }

  tool.spell_value(support.name, support.spelling, path)
}

// The path of some list with this stem breaks the rules for a switch's value.
pub spec fn misreads_a_list(tool: Tool, stem: Str) -> Bool {
  support = tool.operand_lists else return false
  any number: Int {
    spell_list(tool, support, path_for(stem, number, :list)) is none
  }
}

// Refuses a stem whose files the tool would misread, or that could give a file the name of one of
// the operands. It does so even if no file is needed, so that a job doesn't start to fail as it
// grows.
pub fn check(tool: Tool, job: Job, stem: Str) fails Refusal {
  claim if succeeds {
    every operand in job.leading + job.operands + job.trailing {
      not spellings.is_reserved(tool, stem, operand.word.contents())
    }
  }

  claim if fails refusal {
    match refusal {
      :bad_file_stem => not spellings.is_intact(tool, stem) or misreads_a_list(tool, stem)
      :reserved_name(text) => spellings.is_reserved(tool, stem, text)
        and any operand in job.leading + job.operands + job.trailing {
          operand.word.contents() == text
        }
      else => false
    }
  }

  if is_misread(tool, stem) { fail Refusal.bad_file_stem }
  check_each(tool, stem, job.leading)
  check_each(tool, stem, job.operands)
  check_each(tool, stem, job.trailing)
}

fn is_misread(tool: Tool, stem: Str) -> Bool {
  // javac reads "@@name" as the argument "@name".
  if not tool.arrives_intact(stem) { return true }
  support = tool.operand_lists else return false
  spell_list(tool, support, path_for(stem, 1, :list)) is none
}

fn check_each(tool: Tool, stem: Str, operands: [Operand]) fails Refusal {
  bare_stem = without_dots(stem)
  for operand in operands {
    text = operand.word.contents()
    if could_name_file(tool, bare_stem, without_dots(text)) { fail Refusal.reserved_name(text) }
  }
}

fn could_name_file(tool: Tool, stem: [u8], name: [u8]) -> Bool {
  claim result == is_file_name(tool, stem, name)

  rest = name.strip_prefix(stem)?.strip_prefix(".") else return false
  is_numbered(tool, rest, :arguments) or is_numbered(tool, rest, :list)
}

fn is_numbered(tool: Tool, name: [u8], kind: FileKind) -> Bool {
  if not kind.is_read_by(tool) { return false }
  number = name.strip_suffix(kind.extension) else return false
  not number.is_empty() and number.all(byte => byte.is_digit())
}

fn without_dots(name: [u8]) -> [u8] {
  claim result == undotted(name)

  var from = 0
  while name[from..].starts_with("./") {
    decreases name.size - from

    from += 2
  }

  name[from..]
}

// A name that the stem gives to a file is among those that operands can't have.
proof fn file_name_is_reserved(tool: Tool, stem: [u8], path: [u8]) {
  require is_file_name(tool, stem, path)
  claim spellings.is_reserved(tool, stem, path)
  decreases stem.size

  if stem.starts_with("./") { file_name_is_reserved(tool, stem[2..], path[2..]) }
}

// So once the operands have been checked, no file has the name of one.
pub proof fn files_spare_operands(tool: Tool, job: Job, files: [ArgumentFile]) {
  require every file in files {
    job.file_stem is some(stem) and is_file_name(tool, stem, file.path)
  }

  require if job.file_stem is some(stem) {
    every operand in job.leading + job.operands + job.trailing {
      not spellings.is_reserved(tool, stem, operand.word.contents())
    }
  }

  claim every file in files { not spellings.has_operand_named(job, file.path) } by {
    if job.file_stem is some(stem) { file_name_is_reserved(tool, stem, file.path) }
  }
}

pub proof fn numbered_is_file_name(tool: Tool, stem: [u8], number: Int) {
  require number >= 0

  spec numbered = stem + "." + signed_decimal(number)

  claim if tool.argument_files is not none { is_file_name(tool, stem, numbered + ".args") }
  claim if tool.operand_lists is not none { is_file_name(tool, stem, numbered + ".list") }
}
