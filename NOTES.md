# Notes

## Open questions
- With `expands_base_names`, should `@a\b.c` be refused? Its part after the backslash is harmless, but
  on Linux it's all one name, and gcc 12 takes options from a file `a\b.c` for it. So here it's refused,
  to keep rule 3. On Windows, a file in the folder `@a` then has to be given as `@a/b.c` or `.\@a\b.c`.

## Rules that must always hold
1. Each of my operands is passed once, in my order, and the plan says truly which invocation and which
   file has it.
2. Each operand gets just the settings that I asked for, wherever the work was split.
3. The tool never takes one of my operands for an option, or for a file of more arguments.
4. No invocation is longer than my limit, and no argument file is larger than the tool can read.
5. A job that I mark as indivisible is one invocation, or else it's refused.
6. Work that fits on command lines isn't refused as too long, or split more often than it has to be.
7. A list never changes what the tool sees: each entry is read as exactly one operand, with the text
   and settings that it would have on a command line. The rules above hold through lists too.
8. A tool that I describe without lists gets the plans that it did before lists, as fast, apart from
   the refusal that keeps rule 12.
9. Each fixed operand has the settings that I gave it, in every invocation.
10. A job whose fixed operands have no settings gets the plan that it did before they could, as
    fast, apart from the byte order mark in a list of lines and the refusal that keeps rule 12.
11. A program that imports the package can be released.
12. No file of a plan has the name of one of my operands.
13. A tool with neither `always_prefixes_paths` nor `expands_base_names` gets the plans that it did
    before those, as fast, apart from the refusal that keeps rule 12.

## Other rules
- A job with no operands makes no invocation, since a tool that's given none often reads its input or
  works on everything.
- An indivisible job fits if it needs files and offers a `file_stem`, since it's still one invocation.
- A job only fits if this package's layout does. It's refused if its opening options are larger than
  one argument file, or if it only fits without a needless early marker.
- A path may be passed with the prefix, as `./-f`. A literal is never changed.
- With `always_prefixes_paths`, an empty `path_prefix` counts as none, so the description is refused.
  A path that would be misread with the prefix is refused, and never passed without it.
- Operands are never reordered to save a switch or a split, and earlier invocations are filled first.
- Between operands, sticky switches come first, then those for the next operand, then the marker.
- If a tool has no options between its operands, its marker comes before all of them in every
  invocation. Otherwise it comes just before the first that needs it, a path gets its prefix
  instead, and a switch that would follow the marker starts a new invocation.
- A tool with a marker can't have `:after_operands` or `:bracketed` options.
- A path that begins with a slash or a backslash never gets the prefix. A file named `-` always
  needs it, unless `dash_is_stream` is false.
- Every switch has to begin with one of `option_prefixes`, and mean just one thing.
- Each word of a reset that looks like an option counts as a switch, unless it's the value of the
  option's own, as in `-x --`. Only a switch can follow such a value.
- A description is refused if a reset such as `-Ox` begins with a switch that takes joined text,
  unless the option that it resets begins with that switch too. So gcc can have both `-W` and
  `-Wl,-Bstatic`, which `-Wl,-Bdynamic` resets.
- Setting an option twice in one list of settings is refused.
- A value is refused if it has a NUL, would be read as an argument file, would spell another declared
  switch, or is empty and `:joined`. A list's item that's a value in the list's reset, in any
  spelling, is refused too.
- A single value that spells its own option's reset is passed, as in `-x none` or `-xnone`.
- A `:separate` value may look like an option. For a tool that rejects that, use `:equals`.
- The words of `command` are passed as they are, and always stay on the command line. They aren't
  checked for the tool's switches, since they may belong to a wrapper, as in `sudo -- rm`.
- A fixed operand may set any option that goes between operands, and has none of the job's settings
  of those. Setting an `:invocation` or `:after_operands` option is refused, even with `Setting.off`.
  Its settings are otherwise checked like any operand's, and a refusal gives its text and the option.
- A fixed operand's switches go just before it, in the same file, and count toward the limit. A
  sticky one isn't written again if it's already in force, so it's `-x c a.inc end.inc` if both set
  `-x c`.
- After the last operand come the resets of what the first trailing operand doesn't set, then the
  `:after_operands` options, and then that operand's switches. A `:bracketed` option is never on for
  `:after_operands` ones, and is reset after the last trailing operand if that sets it.
- A job is refused if a `:one_way` setting would have to be undone after a fixed operand, or before a
  trailing one, even if it's a setting of the whole job. A new invocation wouldn't help.
- A job is refused if one of its operands needs a late marker, and a trailing operand would need a
  switch or a reset after it.
- Fixed operands are never introduced by an option, and can't use a marker that comes late.
- An invocation uses files only if it's too long without them and they let it cover more operands.
  Then it covers as many as it can. It has argument files or lists, whichever cover more, and
  argument files on a tie. Their names share one count.
- With argument files, everything after the command goes in them. One ends between operands. The
  first also holds the opening options, and each keeps room for what follows the last operand.
- A `:lines` or `:windows` file can't hold a line break. A `:lines` or `:gnu` file can't hold an empty
  argument, and `:lines` can't hold one that begins with a byte order mark. An operand that needs one
  goes in an invocation without argument files.
- A list's switch and its companions follow the rules for other switches, and its path those for a
  value. A `file_stem` that breaks them in the first list's name is refused even if no list is needed.
- An operand's name is only compared with the stem once the tool, the settings, the operands and the
  stem have passed their other checks. The refusal gives the first that clashes, counting leading
  operands first and trailing ones last, even if the job has only fixed operands.
- A tool can't have a sole list and options between operands, or positional lists and a marker.
- An entry is the text that the tool would get from the command line, with any path prefix, and with
  no marker, switch or quoting. An operand that's unsafe on a command line is refused, list or not.
- No list holds an entry that's empty, has a special beginning, or is the `-` that means a stream. A
  list of lines holds none that has a line break or begins with a byte order mark, as for `:lines`,
  or that has a space or tab at either end.
- A list's switch and path stand where its operands would. The companions are written once, just
  before the first list's switch. Options stay on the command line, and all of this counts toward the
  limit. A list has no limit of its own.
- A sole list holds all of its invocation's operands, and no marker is written. An operand that it
  can't hold goes in an invocation without a list. A job with fixed operands never uses one.
- Positional lists hold every operand that they can, even one that's shorter than a list's name, and
  one ends wherever anything else has to be written. Fixed operands, those with a next-operand
  setting, and those that no list can hold keep their place on the command line.
- If an indivisible job is refused only because a sole list can't hold some operand, the refusal
  says so and names the first such operand, wherever a command line would have run out. If a setting
  would split the job anyway, the refusal names that instead.
