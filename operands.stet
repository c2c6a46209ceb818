// Writes an operand so that the tool can't take it for anything else.

import ./jobs { Word }
import ./pieces { Piece }
import ./refusals { Refusal }
import ./spellings
import ./tools { Tool }

pub type Spelled =
  // It's safe anywhere.
  | bare(Text)
  // It's only safe once the tool has seen its marker.
  | after_marker(Text)
  // It's the value of the tool's option for operands, which these arguments begin with.
  | as_value(List<Text>)

pub fn Spelled.write(self, edit arguments: List<Text>) {
  match self {
    :bare(text) | :after_marker(text) => arguments.push(text)
    :as_value(words) => arguments.extend(words)
  }
}

// The operand without any switch, as a list would have it.
pub fn Spelled.unswitched(self, tool: Tool) -> Str {
  claim if self is not :as_value(_) or @is_value_of(tool) { result == @text(tool) }

  match self {
    :bare(text) | :after_marker(text) => text
    :as_value(arguments) => {
      (:escaped_by(name, spelling) | :introduced_by(name, spelling)) =
        tool.operands else panic("an operand is only a value if the tool has an option for that")
      match spelling {
        :separate => arguments[1]
        :joined => arguments[0][name.size..]
        :equals => arguments[0][name.size + 1..]
      }
    }
  }
}

// The operand that the tool would find in the arguments.
pub spec fn Spelled.text(self, tool: Tool) -> [u8] {
  match self {
    :bare(text) | :after_marker(text) => text
    :as_value(arguments) => {
      (:escaped_by(name, spelling) | :introduced_by(name, spelling)) = tool.operands else return ""
      last = arguments.last() else return ""
      skipped = match spelling {
        :separate => 0
        :joined => name.size
        :equals => name.size + 1
      }

      last[min(skipped, last.size)..]
    }
  }
}

pub spec fn Spelled.piece(self, tool: Tool) -> Piece {
  if self is :as_value(_) { :operand_value(@text(tool)) } else { :operand(@text(tool)) }
}

spec fn Spelled.is_value_of(self, tool: Tool) -> Bool {
  tool.operands is :escaped_by(name, spelling) | :introduced_by(name, spelling)
    and self is :as_value(arguments)
    and arguments == spellings.with_value(name, spelling, @text(tool))
}

// The arguments are a safe way to write `word`, in the place that their case allows.
pub spec fn Spelled.passes(self, tool: Tool, word: Word) -> Bool {
  if spellings.has_unsafe_base_name(tool, word) { return false }
  spellings.names(tool, @text(tool), word) and match self {
    :bare(text) => spellings.is_intact(tool, text) and not spellings.looks_like_option(tool, text)
    :after_marker(text) => spellings.is_intact(tool, text) and tool.operands is :after_marker(_)
    :as_value(arguments) => tool.operands is :escaped_by(name, spelling)
        | :introduced_by(name, spelling)
      and arguments == spellings.with_value(name, spelling, @text(tool))
      and every argument in arguments { spellings.is_intact(tool, argument) }
  }
}

// Returns none if there's no safe way to write `word`. It's left unchanged where it can be, unless
// the tool always prefixes paths.
pub fn spell(tool: Tool, word: Word) -> Spelled? {
  // The tool gets the caller's own text, and can't take it for an option or an argument file.
  claim if result is some(spelled) { spelled.passes(tool, word) }
  claim if tool.operands is :introduced_by(_, _) { result is none | some(:as_value(_)) }

  // An operand that needs no protection is passed as it is, with only a prefix that the tool asks
  // for.
  claim if spellings.is_ordinary(tool, word) {
    result is some(:bare(text)) and text == spellings.usual_text(tool, word)
  }

  if tool.expands_base_name(word.contents()) { return none }
  match word {
    :literal(text) => spell_text(tool, text)
    :path(path) if tool.always_prefixes_paths => {
      has_prefix = tool.path_prefix is some(prefix) and path.starts_with(prefix)
      if not has_prefix and with_path_prefix(tool, path) is some(prefixed) {
        spell_path(tool, prefixed)
      } else {
        spell_path(tool, path)
      }
    }
    :path(path) => {
      unchanged = spell_path(tool, path)

      // A marker that comes late could cost a split, which a prefix never does.
      needs_late_marker = unchanged is some(:after_marker(_)) and not tool.has_early_marker()
      if unchanged is not none and not needs_late_marker { return unchanged }
      prefixed = with_path_prefix(tool, path) else return unchanged
      spell_path(tool, prefixed) else unchanged
    }
  }
}

// Each of `spelled` passes the fixed operand in the same place.
pub spec fn pass_fixed(tool: Tool, spelled: [Spelled], words: [Word]) -> Bool {
  spelled.size == words.size and every at, one in spelled {
    one.passes(tool, words[at])
      and (if one is :after_marker(_) { tool.has_early_marker() })
      and if one is :as_value(_) { tool.operands is :escaped_by(_, _) }
  }
}

// Spells a job's leading or trailing operands.
pub fn spell_fixed(tool: Tool, words: [Word]) -> List<Spelled> fails Refusal {
  claim if succeeds { pass_fixed(tool, result, words) }
  claim if fails refusal {
    refusal is :unsafe_fixed_operand(_)
      and any word in words { not spellings.is_ordinary(tool, word) }
  }

  // They have another role than the operands that an option introduces, as ffmpeg's output does.
  // And they can't count on a marker that only some invocations have.
  style = match tool.operands {
    :introduced_by(_, _) => :plain
    :after_marker(_) if not tool.has_early_marker() => :plain
    :plain | :after_marker(_) | :escaped_by(_, _) => tool.operands
  }

  restricted_tool = Tool { ..tool, operands: style }
  words.map(word => {
    spell(restricted_tool, word) else fail Refusal.unsafe_fixed_operand(word.contents())
  })
}

fn spell_path(tool: Tool, path: Str) -> Spelled? {
  // Not even a marker makes "-" the name of a file.
  if tool.is_stream(path) { none } else { spell_text(tool, path) }
}

fn spell_text(tool: Tool, text: Str) -> Spelled? {
  is_intact = tool.arrives_intact(text)
  is_safe = is_intact and not tool.looks_like_option(text)
  match tool.operands {
    :introduced_by(name, spelling) => :as_value(try tool.spell_value(name, spelling, text))
    _ if is_safe => :bare(text)
    :escaped_by(name, spelling) => :as_value(try tool.spell_value(name, spelling, text))
    :after_marker(_) if is_intact => :after_marker(text)
    :after_marker(_) | :plain => none
  }
}

fn with_path_prefix(tool: Tool, path: Str) -> Text? {
  // These name no file in the current folder, so a prefix would turn them into another path.
  if path.is_empty() or path.starts_with("/") or path.starts_with("\\") { return none }
  prefix = try tool.path_prefix
  prefix + path
}
