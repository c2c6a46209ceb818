// What a job asks for, and what it means for arguments to spell that. Only claims use this, and it
// shares no code with what they judge.

import ./jobs { Job, Operand, Word }
import ./lists { ListSupport }
import ./options { Option, Spelling }
import ./settings { Setting, Value }
import ./tools { Tool }

// The values that an option has, as text. It has none at its default, and a flag that's on has one
// that's empty.
pub type Values = List<List<u8>>

pub spec fn values_of(value: Value) -> Values {
  match value {
    :off => []
    :on => [""]
    :text(text) => [text]
    :integer(number) => [signed_decimal(number)]
    :list(texts) => texts
  }
}

// What the job asks of an option for operand `at`, whose own settings come first.
pub spec fn asked(job: Job, at: Int, option: Option) -> Values {
  operand = job.operands.get(at) else return []
  given(operand.settings, option) else given(job.settings, option) else []
}

// The same for operand `at` of the leading or the trailing ones, which only has its own.
pub spec fn asked_of_fixed(fixed: [Operand], at: Int, option: Option) -> Values {
  operand = fixed.get(at) else return []
  given(operand.settings, option) else []
}

pub spec fn sets_no_whole_option(tool: Tool, operand: Operand) -> Bool {
  every option in tool.options {
    if option.scope is :invocation | :after_operands { given(operand.settings, option) is none }
  }
}

pub spec fn given(settings: [Setting], option: Option) -> Values? {
  at = try settings.find_where(setting => setting.option == option.name)
  values_of(settings[at].value)
}

// A setting of the option applies to every later operand, until it's changed.
pub spec fn stays_in_force(option: Option) -> Bool {
  option.scope is :sticky(_) | :bracketed(_) | :one_way
}

// Only a list has several values, and a flag has no text.
pub spec fn suit(option: Option, values: Values) -> Bool {
  match option.takes {
    :list => true
    :nothing => values.is_empty() or values == [""]
    :text | :integer(_, _) | :one_of(_) => values.size <= 1
  }
}

// The arguments that give `value` to the switch `name`.
pub spec fn with_value(name: [u8], spelling: Spelling, value: [u8]) -> [[u8]] {
  match spelling {
    :separate => [name, value]
    :joined => [name + value]
    :equals => [name + "=" + value]
  }
}

// The arguments that give an option these values.
pub spec fn switches(option: Option, values: Values) -> [[u8]] {
  values.flat_map(value => {
    if option.takes is :nothing {
      [option.name]
    } else {
      with_value(option.name, option.spelling, value)
    }
  })
}

pub spec fn own_text(word: Word) -> [u8] {
  match word {
    :path(own) | :literal(own) => own
  }
}

// Whether `text` names the operand. That's the caller's own text, or a relative path with the
// tool's prefix, which it has to have if the tool asks. A file is never named as standard input is.
pub spec fn names(tool: Tool, text: [u8], word: Word) -> Bool {
  match word {
    :literal(own) => text == own
    :path(_) if tool.dash_is_stream and text == "-" => false
    :path(_) if tool.always_prefixes_paths => text == usual_text(tool, word)
    :path(own) => text == own
      or (is_relative(own) and tool.path_prefix is some(prefix) and text == prefix + own)
  }
}

spec fn is_relative(path: [u8]) -> Bool { not path.is_empty() and path[0] is not '/' | '\\' }

// The operand's text before anything is done to protect it. That's its own, unless the tool asks
// for the prefix on every relative path that lacks it.
pub spec fn usual_text(tool: Tool, word: Word) -> [u8] {
  if tool.always_prefixes_paths
      and word is :path(own)
      and is_relative(own)
      and tool.path_prefix is some(prefix)
      and not own.starts_with(prefix) {
    prefix + own
  } else {
    own_text(word)
  }
}

pub spec fn looks_like_option(tool: Tool, argument: [u8]) -> Bool {
  if tool.dash_is_stream and argument == "-" { return false }
  any prefix in tool.option_prefixes { argument.starts_with(prefix) }
}

// It isn't cut short by a NUL, or read as the name of an argument file.
pub spec fn is_intact(tool: Tool, argument: [u8]) -> Bool {
  not argument.has(0)
    and if tool.argument_files is some(files) { not argument.starts_with(files.prefix) }
}

// The tool would take the operand's base name for an argument file, on a system where a backslash
// ends a folder's name or on one where it doesn't.
pub spec fn has_unsafe_base_name(tool: Tool, word: Word) -> Bool {
  files = tool.argument_files else return false
  text = own_text(word)
  last_slash = text.find_last_where(byte => byte == '/') else -1
  last_of_either = text.find_last_where(byte => byte is '/' | '\\') else -1
  files.expands_base_names
    and (text[last_slash + 1..].starts_with(files.prefix)
      or text[last_of_either + 1..].starts_with(files.prefix))
}

// The operand can't be taken for anything else, and the tool takes operands as they are.
pub spec fn is_ordinary(tool: Tool, word: Word) -> Bool {
  text = usual_text(tool, word)
  not (tool.dash_is_stream and word is :path(_) and text == "-")
    and is_intact(tool, text)
    and not looks_like_option(tool, text)
    and not has_unsafe_base_name(tool, word)
    and tool.operands is not :introduced_by(_, _)
}

// The tool would read `text` from a list as one operand, and as it's written.
pub spec fn is_entry(tool: Tool, support: ListSupport, text: [u8]) -> Bool {
  is_one_line = not text.has('\n') and not text.has('\r')
  not text.is_empty()
    and not text.has(0)
    and not (tool.dash_is_stream and text == "-")
    and (every beginning in support.special_beginnings { not text.starts_with(beginning) })
    and if support.ending is :line_feed {
      is_one_line
        and not text.starts_with("\u{feff}")
        and text[0] is not ' ' | '\t'
        and text[text.size - 1] is not ' ' | '\t'
    }
}

// The contents of a list with these entries.
pub spec fn listed(support: ListSupport, entries: [[u8]]) -> [u8] {
  entries.flat_map(entry => entry + if support.ending is :nul { "\0" } else { "\n" })
}

// The arguments that name the list at `path` reach the tool as they are.
pub spec fn names_list(tool: Tool, support: ListSupport, path: [u8]) -> Bool {
  every argument in with_value(support.name, support.spelling, path) { is_intact(tool, argument) }
}

// A name without any "./" at its beginning.
pub spec fn undotted(name: [u8]) -> [u8] {
  decreases name.size

  if name.starts_with("./") { undotted(name[2..]) } else { name }
}

// `name` is the stem, a dot, digits, and the extension of a kind of file that the tool reads.
pub spec fn is_file_name(tool: Tool, stem: [u8], name: [u8]) -> Bool {
  (tool.argument_files is not none and is_numbered(stem, ".args", name))
    or (tool.operand_lists is not none and is_numbered(stem, ".list", name))
}

spec fn is_numbered(stem: [u8], extension: [u8], name: [u8]) -> Bool {
  end = name.size - extension.size
  stem.size + 1 < end
    and name.starts_with(stem)
    and name[stem.size] == '.'
    and (every at in stem.size + 1..end { name[at] is '0'..='9' })
    and name[end..] == extension
}

// The same, apart from any leading "./".
pub spec fn is_reserved(tool: Tool, stem: [u8], name: [u8]) -> Bool {
  is_file_name(tool, undotted(stem), undotted(name))
}

// Some operand of the job, fixed or not, has this name, apart from any leading "./".
pub spec fn has_operand_named(job: Job, name: [u8]) -> Bool {
  any operand in job.leading + job.operands + job.trailing {
    undotted(own_text(operand.word)) == undotted(name)
  }
}
