# Reviews

## 2027-01-08, at daafa6c
No bug found.

### What was tried
- 200,000 random jobs for random tools, with fixed operands, every scope, argument files and lists.
  About half were refused. A separate parser read back the rest, and every operand had its text and
  settings. Against every possible split, no job that fits on command lines was refused or split too
  often.
- The ticket's eight cases, and limits and integers at the ends of Int.
- A thousand odd names through real programs: GNU ar, llvm-ar (`:gnu` and `:windows` files) and tar
  (both kinds of list, with repeated names and fixed operands). Each made the same archive as from a
  command line. Smaller jobs ran with javac, rustc and a gcc link with bracketed options.
- Times for up to a million operands, 20,000 fixed operands, 2,000 options and a 3 MB argument.
- Not tried: ffmpeg and Windows, which aren't here.

### For the owner to decide
Each was seen. They're gaps that README.md or NOTES.md already names or allows. Worst first:
1. **gcc still reads an operand named `@at.c` as arguments, if `at.c` is in the current folder.**
   The plan is `gcc -c ./@at.c`, but gcc 12 hands `-dumpbase @at.c` to its compiler. With
   `x -DVAR=injected` in at.c, that option took effect, with no warning. An absolute path is misread
   too, so the fault is gcc's, but someone who chooses the files can choose the options. Should a
   tool be able to refuse such names?
2. **A list can overwrite an operand.** The README's tar, with the stem `s` and a long job that has
   the path `s.1.list`, gets a list of that name. Saving it destroys the file, and tar then archives
   the list and succeeds. Should a plan be refused if one of its files has an operand's name?
3. **A marker in `command` becomes an operand.** `["rm", "--"]` with the marker `--` and the path `a`
   gives `rm -- -- a`, which also deleted a file named `--`.
4. **A relative `-C` gives tar the wrong file.** `x` with `-C a` and `y` with `-C b` give
   `-C a x -C b y`, which archived a/b/y and not b/y.
5. **A short job can be split by a setting.** Unless it's indivisible, tar's `x` with `-C /a` and
   then `y` with none is two invocations, and the archive ends up with only `y`.
6. **A value can spell its own reset.** `ff` for a joined `-o` that `-off` resets gives `t -off a`,
   so the operand silently gets the default.
7. **A job with only fixed operands succeeds and does nothing,** even if it's indivisible. That's
   easier to write now that they have settings, as for an ffmpeg job with no `-i`.
8. **A job that fits in argument files can be refused,** since earlier invocations are filled first.
   Give `t` `:gnu` files of at most 30 bytes, the stem `s`, the limit `Limit.bytes(22)`, and `-o` with
   12 letters for the job. Paths of 10, 10 and 20 letters are refused with `:too_long(2)`. Yet the
   first alone is accepted, and so are the other two together. The refusal's reason is true, but that
   operand didn't have to come first in an invocation. Such a job may also get more invocations than
   it needs. This took a `max_bytes` that's close to the size of the options.
9. **A long sticky list on a trailing operand is slower than the README's 14 seconds in files.** With
   a million operands and a thousand items like `include/dir 7`, it took 13 s on command lines, 86 s
   in a `:gnu` file and 93 s in a `:windows` one. A million operands alone take 0.2 s.

## 2027-01-08, at 487697e
One bug found. No plan was found to break a rule.

### Bug: a program that imports the package can't be released
**Input.** In an empty folder, put `stet 55` in package.stet and the README's first example in
src/main.stet. Run `stet add PATH_TO_THIS_FOLDER tools/arglist`, and then `stet release`.

**Right answer.** It writes out/main. SPEC.md asks for "a package that other programs import", and
these are the README's own instructions and program, which has no claim or `must` line. The same
steps pass in about a second with the package at ca86ad9, and fail at the next commit, 73a6118.

**What it did.** After about a minute, it built nothing and printed:
```text
release: FAILED: 2 claims aren't proved (deps/tools.arglist/proofs/fixed_operands.stet:121, deps/tools.arglist/proofs/outlines.stet:378).
```
For each, it couldn't prove that a call of `fixed.wanted` "fits its new type".
- It fails the same way with an empty STET_CACHE, with `--no-tests`, and with the README's ffmpeg
  example in a project from `stet new DIR tool`. The importer's `stet prove --thorough` fails too.
- The importer's `stet run`, `stet build` and `stet prove deps` pass. So do `stet release` and
  `stet prove --thorough` in this folder, so the package's own proofs don't show it.

### What was tried
Everything went through a separate program that added the package with `stet add`.
- The README's three examples, copied as they are, print what it says.
- Rules 8 and 10, with 40,000 random jobs each against the commits before lists (3386cff) and before
  fixed operands' settings (adc30ed). Every plan and refusal was the same. Large jobs take about as
  long, except that 200,000 trailing operands take 50 ms and took 20.
- 50,000 random jobs, each planned again with one change: a larger limit, no stem, no lists, the other
  `is_indivisible`, no first or last operand, or the job's settings moved to each operand. The only
  surprises needed a small `max_bytes`, as in gap 8 above. There, raising the limit can get an accepted
  job refused.
- Hundreds of odd names through wc, du, sort, file, git (both kinds of list), strings (38 argument
  files), grep, cp, and tar (extracting, and with sticky switches between lists). Each did the same as
  from one command line. Java read back about 45,000 odd arguments from long files.
- Times for tens of thousands of files and lists, 300 settings, long lists in each sticky scope, and
  megabytes of backslashes and quotes. Each grew in step with the job.
- Not tried: ffmpeg and Windows, which aren't here.

### For the owner to decide
Each was seen, and the numbers go on from the last review's. Worst first:

10. **A path can name another file, or none, for a tool with a syntax of its own.** With the marker
    `--`, `Operand.path(":a.txt")` gives `git rm -- :a.txt`, which deleted a.txt and kept :a.txt.
    Adding `:` to `option_prefixes` gives the same plan. The tests give git `--literal-pathspecs`, but
    the README suggests git without saying so. Likewise, awk took the path `n=1.txt` for an assignment,
    skipped the file and succeeded. Should a tool be able to ask for the prefix on every relative path?
11. **`Limit.linux` overfills a script's command line.** With `room` worked out as the README says,
    the paths `f0` to `f999999`, and `./go.sh` beginning with `#!/usr/bin/env true`, seven of the eight
    invocations failed with "Argument list too long". The kernel counts the interpreter too. All eight
    ran for /bin/true, and for the script with 2,048 bytes less room. Should the README advise a margin?
12. **A value can mean something else in an argument file.** javac with `-cp lib/*` compiles from a
    command line, but fails with "cannot find symbol" once the job is long enough for a file, where it
    doesn't expand the `*`. Only the words of `command` can be kept out of a file.
13. **A `:joined` value can lose a leading `=`.** `=x` for `-o` gives `-o=x`, which Python's argparse
    silently reads as `x`.
14. **An indivisible job can be refused because lists hold every operand that they can,** as NOTES.md
    has it. Give tar 10,000 photos with one `-C`, then `x` in each of `/u/0` to `/u/999`, with the stem
    `/var/backups/nightly` and 32,767 bytes. It's refused at operand 10765, since each `x` gets its own
    list. Planned apart, the photos take 53 bytes with a list, and the rest 11,894 without one.
