// Why a job can't be planned. An operand is named by its index in `job.operands`.

pub type Refusal =
  // Something is wrong with this word of the Tool.
  | bad_tool(Text, ToolProblem)
  // Something is wrong with an operand's setting of this option, or with the job's if it's none.
  | bad_setting(Size?, Text, SettingProblem)
  // The same, for the fixed operand with the first text, and the option that the second names.
  | bad_fixed_setting(Text, Text, SettingProblem)
  // The tool would take the operand for something else, however it was written.
  | unsafe_operand(Size)
  // The same, for this one of the job's leading or trailing operands.
  | unsafe_fixed_operand(Text)
  // The operand needs this option, and the trailing operands would get it too, since it's
  // `:one_way` or its reset would follow the marker.
  | stays_on(Size, Text)
  // The tool wouldn't find an argument file or a list whose path begins with `file_stem`.
  | bad_file_stem
  // The operand with this text, fixed or not, has a name that `file_stem` could give a file. Saving
  // that file would overwrite it.
  | reserved_name(Text)
  // The operand doesn't fit even in an invocation of its own.
  | too_long(Size)
  // The job is indivisible, and this operand can't be in one invocation with the others.
  | needs_split(Size, Obstacle)

pub table ToolProblem | explanation: Str {
  no_program          | "the command has to begin with a program"
  no_option_prefix    | "a switch has to begin with one of option_prefixes"
  no_path_prefix      | "always_prefixes_paths needs a path_prefix"
  used_twice          | "a switch can only mean one thing"
  empty_reset         | "a sticky option needs a reset, and one that has none is one_way"
  follows_marker      | "nothing after the marker is an option, so none can follow the operands"
  splits_sole_list    | "a sole list has all of the operands, so no option can go between them"
  list_follows_marker | "a positional list could follow the marker, where nothing is a switch"
  would_be_misread    | "it wouldn't reach the tool as it's written"
}

pub table SettingProblem | explanation: Str {
  unknown_option         | "the tool has no such option"
  given_twice            | "it's set twice"
  wrong_type             | "the option takes another type of value"
  not_allowed            | "the value isn't in the option's range or among its choices"
  would_be_misread       | "the tool would misread the value"
  // Only a fixed operand's settings have these.
  whole_invocation       | "the option applies to a whole invocation"
  stays_on               | "it can't be undone for a later operand"
  follows_marker         | "its switch would follow the marker that an earlier operand needs"
}

// What keeps an operand out of an invocation.
pub type Obstacle =
  | length
  // This option can't be changed from the one's setting to the other's.
  | setting(Text)
  // It needs a switch, but an earlier operand needed the marker, which ends the options.
  | marker
  // It needs an argument file, whose syntax can't hold one of its arguments.
  | file_syntax
  // The job would fit in a sole list, but this is the first operand that the list can't hold.
  | sole_list

Refusal is Shown {
  fn text(self) -> Text {
    match self {
      :bad_tool(word, problem) =>
        "the tool's description is wrong at '{word}': {problem.explanation}"
      :bad_setting(none, option, problem) => "the job can't set {option}: {problem.explanation}"
      :bad_setting(some(operand), option, problem) =>
        "operand {operand} can't set {option}: {problem.explanation}"
      :bad_fixed_setting(text, option, problem) =>
        "the fixed operand '{text}' can't set {option}: {problem.explanation}"
      :unsafe_operand(operand) => "the tool would misread operand {operand}, however it was written"
      :unsafe_fixed_operand(text) => "the tool would misread the fixed operand '{text}'"
      :stays_on(operand, option) =>
        "operand {operand} needs {option}, which can't be reset before the trailing operands"
      :bad_file_stem => "the tool would misread the names of the argument files or lists"
      :reserved_name(text) =>
        "the operand '{text}' has a name that file_stem could give an argument file or a list"
      :too_long(operand) => "operand {operand} is over the limit even in an invocation of its own"
      :needs_split(operand, obstacle) =>
        "the job is indivisible, but operand {operand} {obstacle.explanation()}"
    }
  }
}

fn Obstacle.explanation(self) -> Text {
  match self {
    :length => "would pass the limit"
    :setting(option) => "needs a setting of {option} that takes a new invocation"
    :marker => "needs a switch after the marker that ends the options"
    :file_syntax => "can't be written in an argument file"
    :sole_list => "can't be written in the tool's list of operands"
  }
}
