// Checks settings against a tool's options, and spells them.

import ./options { Option }
import ./refusals { Refusal, SettingProblem }
import ./spellings
import ./tools { Tool }

pub data Setting { option: Text, value: Value }

pub type Value = off | on | text(Text) | integer(Int) | list(List<Text>)

// Turns a flag on.
pub fn Setting.on(option: Str) -> Setting { Setting { option, value: :on } }

// Leaves an option of any kind at the tool's default, even if the job sets it.
pub fn Setting.off(option: Str) -> Setting { Setting { option, value: :off } }

// Sets an option that takes `:text` or `:one_of`.
pub fn Setting.text(option: Str, text: Str) -> Setting { Setting { option, value: :text(text) } }

pub fn Setting.integer(option: Str, number: Int) -> Setting {
  Setting { option, value: :integer(number) }
}

pub fn Setting.list(option: Str, take texts: List<Text>) -> Setting {
  Setting { option, value: :list(texts) }
}

// A setting of `tool.options[option]`, as the arguments that would give it that value from its
// default. So there are none for the default itself.
internal data SpelledSetting { option: Size, arguments: List<Text> }

fn lookup(spelled: [SpelledSetting], option: Size) -> [Text]? {
  at = try spelled.find_where(setting => setting.option == option)
  spelled[at].arguments[..]
}

// The settings that an operand needs. A fixed operand has none of the job's.
internal data Needs { own: [SpelledSetting], of_job: [SpelledSetting] = [] }

internal fn Needs.of(self, option: Size) -> [Text] {
  lookup(@own, option) else lookup(@of_job, option) else []
}

internal fn Needs.has_own(self, option: Size) -> Bool { lookup(@own, option) is not none }

// Each of `spelled` is the setting in the same place, for the option that it names.
internal spec fn are_spelled(tool: Tool, settings: [Setting], spelled: [SpelledSetting]) -> Bool {
  spelled.size == settings.size and every at, one in spelled {
    values = spellings.values_of(settings[at].value)
    tool.options.get(one.option) is some(option)
      and option.name == settings[at].option
      and spellings.suit(option, values)
      and one.arguments == spellings.switches(option, values)
  }
}

// `operand` is the one that has these settings, or none for the job's own.
internal fn spell_all(tool: Tool, settings: [Setting], operand: Size?) -> List<SpelledSetting>
    fails Refusal {
  claim if succeeds { are_spelled(tool, settings, result) }
  claim if fails refusal {
    refusal is :bad_setting(owner, name, _)
      and owner == operand
      and any one in settings { one.option == name }
  }

  var spelled = List<SpelledSetting>()
  for setting in settings {
    option = tool.options.find_where(option => option.name == setting.option)
      else fail Refusal.bad_setting(operand, setting.option, :unknown_option)
    if spelled.any(earlier => earlier.option == option) {
      fail Refusal.bad_setting(operand, setting.option, :given_twice)
    }

    arguments = spell(tool, tool.options[option], setting.value) catch problem {
      fail Refusal.bad_setting(operand, setting.option, problem)
    }

    spelled.push(SpelledSetting { option, arguments })
  }

  spelled
}

fn spell(tool: Tool, option: Option, value: Value) -> List<Text> fails SettingProblem {
  spec values = spellings.values_of(value)

  claim if succeeds {
    spellings.suit(option, values) and result == spellings.switches(option, values)
  }

  match (option.takes, value) {
    (_, :off) => []
    (:nothing, :on) => [option.name]
    (:text, :text(text)) => spell_text(tool, option, text)
    (:one_of(choices), :text(text)) => {
      if not choices.has(text) { fail SettingProblem.not_allowed }
      spell_text(tool, option, text)
    }
    (:integer(least, most), :integer(number)) => {
      if number < least or number > most { fail SettingProblem.not_allowed }
      spell_text(tool, option, "{number}")
    }
    (:list, :list(texts)) => texts.flat_map(text => spell_item(tool, option, text))
    else => fail SettingProblem.wrong_type
  }
}

fn spell_item(tool: Tool, option: Option, text: Str) -> List<Text> fails SettingProblem {
  arguments = spell_text(tool, option, text)

  // An item that's a value in the list's reset would wipe out those before it. The reset may spell
  // it another way than the list does, since most tools take several.
  reset = option.reset() else return arguments
  for at, word in reset {
    rest = word.strip_prefix(option.name) else continue
    is_attached = not rest.is_empty() and (rest == text or rest == "={text}")
    is_separate = rest.is_empty() and at + 1 < reset.size and reset[at + 1] == text
    if is_attached or is_separate { fail SettingProblem.would_be_misread }
  }

  arguments
}

fn spell_text(tool: Tool, option: Option, text: Str) -> List<Text> fails SettingProblem {
  tool.spell_value(option.name, option.spelling, text) else fail SettingProblem.would_be_misread
}
