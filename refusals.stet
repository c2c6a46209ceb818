// Why a job can't be planned. An operand is named by its index in `job.operands`.

pub type Refusal =
  // Something is wrong with this word of the Tool.
  | bad_tool(Text, ToolProblem)
  // The tool would take the operand for something else, however it was written.
  | unsafe_operand(Size)
  // The operand doesn't fit even in an invocation of its own.
  | too_long(Size)
  // The job is indivisible, and this operand can't join those before it.
  | needs_split(Size)

pub table ToolProblem | explanation: Str {
  no_program          | "the command has to begin with a program"
  no_option_prefix    | "a switch has to begin with one of option_prefixes"
  would_be_misread    | "it wouldn't reach the tool as it's written"
}

Refusal is Shown {
  fn text(self) -> Text {
    match self {
      :bad_tool(word, problem) =>
        "the tool's description is wrong at '{word}': {problem.explanation}"
      :unsafe_operand(operand) => "the tool would misread operand {operand}, however it was written"
      :too_long(operand) => "operand {operand} is over the limit even in an invocation of its own"
      :needs_split(operand) => "the job is indivisible, but operand {operand} would pass the limit"
    }
  }
}
