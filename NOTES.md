# Notes

## Open questions
- SPEC.md doesn't say what a job with no operands does. Here it makes no invocation, since a tool
  that's given none often reads its input or works on everything.

## Rules that must always hold
1. Each of my operands is passed once, in my order, and the plan says truly which list has it.
2. Each operand gets just the settings that I asked for, wherever the work was split.
3. The tool never takes one of my operands for an option, or for a file of more arguments.
4. No invocation is longer than my limit, and no argument file is larger than the tool can read.
5. A job that I mark as indivisible is one invocation, or else it's refused.
6. Work that fits isn't refused, or split more often than it has to be.
