// Keeps a job's operands apart from the names that its stem gives to files.

import ./jobs { Job, Operand }
import ./refusals { Refusal }
import ./spellings { is_file_name, undotted }
import ./tools { Tool }

// Refuses the job if the stem could give a file the name of one of its operands.
pub fn check_operands(tool: Tool, job: Job, stem: Str) fails Refusal {
  claim if succeeds {
    every operand in job.leading + job.operands + job.trailing {
      not spellings.is_reserved(tool, stem, operand.word.contents())
    }
  }

  claim if fails refusal {
    refusal is :reserved_name(text)
      and spellings.is_reserved(tool, stem, text)
      and any operand in job.leading + job.operands + job.trailing {
        operand.word.contents() == text
      }
  }

  check_each(tool, stem, job.leading)
  check_each(tool, stem, job.operands)
  check_each(tool, stem, job.trailing)
}

fn check_each(tool: Tool, stem: Str, operands: [Operand]) fails Refusal {
  bare_stem = without_dots(stem)
  for operand in operands {
    text = operand.word.contents()
    if could_name_file(tool, bare_stem, without_dots(text)) { fail Refusal.reserved_name(text) }
  }
}

fn could_name_file(tool: Tool, stem: [u8], name: [u8]) -> Bool {
  claim result == is_file_name(tool, stem, name)

  rest = name.strip_prefix(stem)?.strip_prefix(".") else return false
  (tool.argument_files is not none and is_numbered(rest, ".args"))
    or (tool.operand_lists is not none and is_numbered(rest, ".list"))
}

fn is_numbered(name: [u8], extension: Str) -> Bool {
  number = name.strip_suffix(extension) else return false
  not number.is_empty() and number.all(byte => byte.is_digit())
}

fn without_dots(name: [u8]) -> [u8] {
  claim result == undotted(name)

  var from = 0
  while name[from..].starts_with("./") {
    decreases name.size - from

    from += 2
  }

  name[from..]
}

// A name that the stem gives to a file is among those that operands can't have.
pub proof fn file_name_is_reserved(tool: Tool, stem: [u8], path: [u8]) {
  require is_file_name(tool, stem, path)
  claim spellings.is_reserved(tool, stem, path)
  decreases stem.size

  if stem.starts_with("./") { file_name_is_reserved(tool, stem[2..], path[2..]) }
}

pub proof fn numbered_is_file_name(tool: Tool, stem: [u8], number: Int) {
  require number >= 0

  spec numbered = stem + "." + signed_decimal(number)

  claim if tool.argument_files is not none { is_file_name(tool, stem, numbered + ".args") }
  claim if tool.operand_lists is not none { is_file_name(tool, stem, numbered + ".list") }
}
