# Notes

## Rules that must always hold
1. Each of my operands is passed once, in my order, and the plan says truly which invocation and which
   file has it.
2. Each operand, fixed or not, gets just the settings that I asked for, in every invocation and
   wherever the work was split.
3. The tool never takes one of my operands for an option, or for a file of more arguments.
4. No invocation is longer than my limit, and no argument file is larger than the tool can read.
5. A job that I mark as indivisible is one invocation, or else it's refused.
6. Work that fits on command lines isn't refused as too long, or split more often than it has to be.
7. A list never changes what the tool sees: each entry is read as exactly one operand, with the text
   and settings that it would have on a command line.
8. No file of a plan has the name of one of my operands.
9. A program that imports the package can be released.

## Other rules
These are the ones that neither SPEC.md nor README.md gives.

### Descriptions
- Every switch has to begin with one of `option_prefixes`, and mean just one thing. That includes a
  list's switch and its companions.
- Each word of a reset that looks like an option counts as a switch, unless it's the value of the
  option's own, as in `-x --`. Only a switch can follow such a value.
- A description is refused if a reset such as `-Ox` begins with a switch that takes joined text,
  unless the option that it resets begins with that switch too. So gcc can have both `-W` and
  `-Wl,-Bstatic`, which `-Wl,-Bdynamic` resets.
- A tool with a marker can't have `:after_operands` or `:bracketed` options, or positional lists. A
  tool with a sole list can't have options between its operands.
- With `always_prefixes_paths`, an empty `path_prefix` counts as none, so the description is refused.

### Settings and operands
- A job with no operands makes no invocation, even if it has fixed ones, since a tool that's given
  none often reads its input or works on everything.
- Setting an option twice in one list of settings is refused.
- A value is refused if it has a NUL, would be read as an argument file, would spell another declared
  switch, or is empty and `:joined`. A list's item that's a value in the list's reset, in any
  spelling, is refused too.
- A `:separate` value may look like an option. For a tool that rejects that, use `:equals`.
- Even `Setting.off` is refused on a fixed operand, if the option is for a whole invocation.
- A path that begins with a slash or a backslash never gets the prefix. A file named `-` always
  needs it, unless `dash_is_stream` is false.
- With `always_prefixes_paths`, a path that would be misread with the prefix is refused.
- An operand that's unsafe on a command line is refused, even if a list could hold it.

### The order of arguments
- Between operands, sticky switches come first, then those for the next operand, then the marker.
- If a tool has no options between its operands, its marker comes before all of them in every
  invocation without a list. Otherwise it comes just before the first that needs it, a path gets its
  prefix instead, and a switch that would follow the marker starts a new invocation. A fixed operand
  can't use such a late marker.
- After the last operand come the resets of what the first trailing operand doesn't set, then the
  `:after_operands` options, and then that operand's switches. A `:bracketed` option is reset after
  the last trailing operand if that sets it.
- A job is refused if it would only fit without a needless early marker.

### Argument files and lists
- With argument files, everything after the command goes in them. One ends between operands. The
  first also holds all of the opening options, and each keeps room for what follows the last operand.
- A `:lines` or `:windows` file can't hold a line break. A `:lines` or `:gnu` file can't hold an empty
  argument, and `:lines` can't hold one that begins with a byte order mark. An operand that needs one
  goes in an invocation without argument files.
- A list's switch and path stand where its operands would, and no marker is written. Options stay on
  the command line, and all of this counts toward the limit. A list has no limit of its own.
- A positional list ends wherever anything else has to be written.
- A list's path follows the rules for a value. A `file_stem` that breaks them in the first list's name
  is refused even if no list is needed.
- An operand's name is only compared with the stem once the tool, the settings, the operands and the
  stem have passed their other checks. The refusal gives the first that clashes, counting leading
  operands first and trailing ones last, even if the job has only fixed operands.
- If an indivisible job is refused only because a sole list can't hold some operand, the refusal names
  the first such operand, wherever a command line would have run out. If a setting would split the job
  anyway, the refusal names that instead.
