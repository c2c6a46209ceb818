import arglist { Job, Limit, Operand, Setting, Tool }

pub const roomy = Limit.bytes(1_000_000)

pub fn paths(names: [Str]) -> List<Operand> { names.map(name => Operand.path(name)) }

// Operands a, b, c and so on, with these settings.
pub fn job_of(settings: List<List<Setting>>) -> Job {
  Job {
    operands: List.filled_by(settings.size, at => Operand.path("abcdef"[at..at + 1], settings[at])),
  }
}

// Plans a job, and joins each invocation's arguments with spaces.
pub fn lines(tool: Tool, job: Job, limit: Limit = roomy) -> List<Text> {
  arglist.plan(tool, job, limit).map(invocation => invocation.arguments.join(" "))
}

// The same as one text, or else the sentence that the job's refusal prints as.
pub fn outcome(tool: Tool, job: Job, limit: Limit = roomy) -> Text {
  lines(tool, job, limit).join("\n") catch refusal { "{refusal}" }
}
