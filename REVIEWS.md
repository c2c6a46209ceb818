# Reviews

## 2027-01-08, at daafa6c
No bug found.

### What was tried
- 200,000 random jobs for random tools, with fixed operands, every scope, argument files and lists.
  About half were refused. A separate parser read back the rest, and every operand had its text and
  settings. Against every possible split, no job that fits on command lines was refused or split too
  often.
- The ticket's eight cases, and limits and integers at the ends of Int.
- A thousand odd names through real programs: GNU ar, llvm-ar (`:gnu` and `:windows` files) and tar
  (both kinds of list, with repeated names and fixed operands). Each made the same archive as from a
  command line. Smaller jobs ran with javac, rustc and a gcc link with bracketed options.
- Times for up to a million operands, 20,000 fixed operands, 2,000 options and a 3 MB argument.
- Not tried: ffmpeg and Windows, which aren't here.

### For the owner to decide
Each was seen. They're gaps that README.md or NOTES.md already names or allows. Worst first:
1. **gcc still reads an operand named `@at.c` as arguments, if `at.c` is in the current folder.**
   The plan is `gcc -c ./@at.c`, but gcc 12 hands `-dumpbase @at.c` to its compiler. With
   `x -DVAR=injected` in at.c, that option took effect, with no warning. An absolute path is misread
   too, so the fault is gcc's, but someone who chooses the files can choose the options. Should a
   tool be able to refuse such names?
2. **A list can overwrite an operand.** The README's tar, with the stem `s` and a long job that has
   the path `s.1.list`, gets a list of that name. Saving it destroys the file, and tar then archives
   the list and succeeds. Should a plan be refused if one of its files has an operand's name?
3. **A marker in `command` becomes an operand.** `["rm", "--"]` with the marker `--` and the path `a`
   gives `rm -- -- a`, which also deleted a file named `--`.
4. **A relative `-C` gives tar the wrong file.** `x` with `-C a` and `y` with `-C b` give
   `-C a x -C b y`, which archived a/b/y and not b/y.
5. **A short job can be split by a setting.** Unless it's indivisible, tar's `x` with `-C /a` and
   then `y` with none is two invocations, and the archive ends up with only `y`.
6. **A value can spell its own reset.** `ff` for a joined `-o` that `-off` resets gives `t -off a`,
   so the operand silently gets the default.
7. **A job with only fixed operands succeeds and does nothing,** even if it's indivisible. That's
   easier to write now that they have settings, as for an ffmpeg job with no `-i`.
8. **A job that fits in argument files can be refused,** since earlier invocations are filled first.
   Give `t` `:gnu` files of at most 30 bytes, the stem `s`, the limit `Limit.bytes(22)`, and `-o` with
   12 letters for the job. Paths of 10, 10 and 20 letters are refused with `:too_long(2)`. Yet the
   first alone is accepted, and so are the other two together. The refusal's reason is true, but that
   operand didn't have to come first in an invocation. Such a job may also get more invocations than
   it needs. This took a `max_bytes` that's close to the size of the options.
9. **A long sticky list on a trailing operand is slower than the README's 14 seconds in files.** With
   a million operands and a thousand items like `include/dir 7`, it took 13 s on command lines, 86 s
   in a `:gnu` file and 93 s in a `:windows` one. A million operands alone take 0.2 s.
