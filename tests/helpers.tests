import arglist { Job, Limit, Operand, Tool }

pub const roomy = Limit.bytes(1_000_000)

pub fn paths(names: [Str]) -> List<Operand> { names.map(name => Operand.path(name)) }

// Plans a job, and joins each invocation's arguments with spaces.
pub fn lines(tool: Tool, job: Job, limit: Limit = roomy) -> List<Text> {
  arglist.plan(tool, job, limit).map(invocation => invocation.arguments.join(" "))
}
