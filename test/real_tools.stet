// Runs plans with real programs, since the model only has this package's beliefs about them. The
// checks of a program that isn't installed are skipped.

import arglist { FileSupport, Invocation, Job, Limit, ListSupport, Operand, Option, Setting, Tool }
import exec
import io

const awkward: List<Text> = [
  "plain",
  "two words",
  " edges ",
  "tab\there",
  "'single'",
  "\"double\"",
  `back\slash`,
  `ends\`,
  `a b\`,
  `\"`,
  "#hash",
  "a#b",
  "*",
  "$HOME",
  "é𝄞",
]

fn save_files(folder: Path, invocation: Invocation) {
  for file in invocation.files {
    io.save("{folder}/{file.path}", file.contents, durable: false)
  }
}

// Saves an invocation's files in `folder`, runs it there, and returns what it printed.
fn run(folder: Path, invocation: Invocation) -> Text {
  save_files(folder, invocation)
  exec.output(exec.any_command(invocation.arguments), start_in(folder), timeout: 60s)
}

fn start_in(folder: Path) -> exec.Start {
  exec.Start {
    folder,
    settings: [exec.unset("*"), exec.EnvVar { name: "LC_ALL", value: "C.UTF-8" }],
  }
}

fn run_all(folder: Path, planned: [Invocation]) -> Text {
  planned.map(invocation => run(folder, invocation)).join("")
}

fn check(holds: Bool, what: Str) {
  if not holds { panic("it isn't so that {what}") }
}

fn literals(texts: [Text]) -> List<Operand> { texts.map(text => Operand.literal(text)) }

// Each file prints its number, and whether it was read as C or as assembly.
fn check_gcc(folder: Path) {
  gcc = Tool {
    command: ["gcc", "-E", "-P"],
    options: [
      Option { name: "-D", takes: :list, spelling: :joined },
      Option {
        name: "-x",
        takes: :one_of(["c", "assembler-with-cpp"]),
        scope: :sticky(["-x", "none"]),
      },
    ],
    argument_files: FileSupport { syntax: :gnu, max_bytes: 90 },
  }

  var operands = List<Operand>(), expected = List<Text>()
  for number, stem in awkward + ["-o", "-x", "@at", "new\nline"] {
    source = "#ifdef __ASSEMBLER__\n{number}=assembly=TAG\n#else\n{number}=c=TAG\n#endif\n"
    io.save("{folder}/{stem}.c", source, durable: false)

    is_assembly = number % 3 != 0
    tag = if number == 7 { "own" } else { "common" }
    language = if is_assembly {
      Setting.text("-x", "assembler-with-cpp")
    } else {
      Setting.off("-x")
    }

    operands.push(Operand.path("{stem}.c", [language, Setting.list("-D", ["TAG={tag}"])]))
    expected.push("{number}={if is_assembly { "assembly" } else { "c" }}={tag}")
  }

  for job in [Job { operands }, Job { operands, file_stem: "gcc files" }] {
    for max_length in [70, 120, 100_000] {
      printed = run_all(folder, arglist.plan(gcc, job, Limit.bytes(max_length)))
      check(printed.words().list().join(" ") == expected.join(" "), "gcc reads each file as asked")
    }
  }

  // The first file is C and the second assembly. As fixed operands, they're read the other way.
  framed = Job {
    leading: [Operand { ..operands[0], settings: [Setting.text("-x", "assembler-with-cpp")] }],
    operands,
    trailing: [Operand { ..operands[1], settings: [Setting.text("-x", "c")] }],
  }

  roomy_gcc = Tool { ..gcc, argument_files: FileSupport { syntax: :gnu } }
  for job in [framed, Job { ..framed, file_stem: "gcc files" }] {
    for invocation in arglist.plan(roomy_gcc, job, Limit.bytes(150)) {
      span = invocation.operands
      tag = if span.from == 7 { "own" } else { "common" }
      check(
        run(folder, invocation).words().list().join(" ")
          == "0=assembly={tag} {expected[span.from..span.to].join(" ")} 1=c={tag}",
        "gcc reads each fixed operand as asked",
      )
    }
  }
}

// gcc passes a file's base name to its compiler, which reads options from "at.c" for "@at.c".
fn check_gcc_base_names(folder: Path) {
  gcc = Tool {
    command: ["gcc", "-E", "-P"],
    argument_files: FileSupport { syntax: :gnu, expands_base_names: true },
  }

  for inner in ["sub", "@d"] { io.make_folders("{folder}/{inner}") }
  for name in ["at.c", `a\b.c`, "b.c", "ok.c"] {
    io.save("{folder}/{name}", "x -DVAR=1\n", durable: false)
  }

  safe = ["@d/ok.c", "a@b.c"]
  for name in safe[..] + ["@at.c", "sub/@at.c", `@a\b.c`] {
    io.save(folder.inside(name) else panic("{name} is no path"), "VAR\n", durable: false)
    planned = arglist.plan(gcc, Job { operands: [Operand.path(name)] }, Limit.bytes(100)) catch _ {
      check(not safe.has(name), "{name} is accepted")
      continue
    }

    check(run_all(folder, planned) == "VAR\n", "gcc takes no option from a file for {name}")
  }
}

// `tool` prints each argument on a line. It has room for a file's name, but not for the arguments.
fn check_file_syntax(folder: Path, tool: Tool, texts: [Text]) {
  job = Job { operands: literals(texts), is_indivisible: true, file_stem: "echo" }
  planned = arglist.plan(tool, job, Limit.bytes(tool.command.join(" ").size + 20))
  check(run_all(folder, planned) == texts.join("\n") + "\n", "{tool.command[0]} reads its file")
}

// Every text of up to two of the characters that some reader of argument files treats specially.
fn short_texts() -> List<Text> {
  chars = "n \t\n\r\u{c}\\\"'#\u{1a}\u{feff}".char_list()
  [""] + chars.flat_map(first => ["{first}"] + chars.map(second => "{first}{second}"))
}

// `tool` prints something for each argument. Whichever of them a plan puts in files, it has to
// print the same as when they're all on its command line.
fn check_reader(folder: Path, tool: Tool, leading: List<Operand> = []) {
  job = Job { leading, operands: literals(short_texts()) }
  direct = arglist.plan(tool, job, Limit.bytes(100_000))

  // There's room for a file's name, or for a few of the texts that a file can't hold.
  limit = Limit.bytes(tool.command.join(" ").size + 20)
  planned = arglist.plan(tool, Job { ..job, file_stem: "short" }, limit)
  name = tool.command[0]
  check(planned.any(invocation => not invocation.files.is_empty()), "{name} is given files")

  expected = printed_by(folder, direct)
  check(expected.size >= job.operands.size, "{name} prints its arguments")
  check(printed_by(folder, planned) == expected, "{name} reads a file as it does a command line")
}

// It ignores the exit codes, since llvm-undname fails after it prints a name that isn't mangled.
fn printed_by(folder: Path, planned: [Invocation]) -> List<u8> {
  planned.flat_map(invocation => {
    save_files(folder, invocation)
    exec.run(
      exec.any_command(invocation.arguments),
      start_in(folder),
      timeout: 60s,
    ).unchecked_output
  })
}

fn check_llvm(folder: Path) {
  check_reader(folder, Tool {
    command: ["llvm-undname"],
    argument_files: FileSupport { syntax: :gnu },
  })
}

fn check_binutils(folder: Path) {
  // c++filt prints a name that isn't mangled as it is.
  tool = Tool { command: ["c++filt"], argument_files: FileSupport { syntax: :gnu } }
  check_file_syntax(folder, tool, awkward.filter(text => text != "$HOME") + ["a\r\nb"])
  check_reader(folder, tool)
}

fn check_java(folder: Path) {
  source = "class Echo \{ public static void main(String[] all) \{ for (var one : all) System.out.println(one); } }"
  io.save("{folder}/Echo.java", source, durable: false)

  // The launcher only expands files up to the class, so that goes in the file too.
  java = Tool { command: ["java"], argument_files: FileSupport { syntax: :java } }
  texts = awkward + ["a\r\nb", "last"]
  job = Job {
    leading: [Operand.path("Echo.java")],
    operands: literals(texts),
    is_indivisible: true,
    file_stem: "java",
  }

  printed = run_all(folder, arglist.plan(java, job, Limit.bytes(20)))
  check(printed == texts.join("\n") + "\n", "java reads its file")
  check_reader(folder, java, job.leading)
}

fn check_python(folder: Path) {
  echo = """
    import argparse
    parser = argparse.ArgumentParser(fromfile_prefix_chars="@")
    parser.add_argument("all", nargs="*")
    print(*parser.parse_args().all, sep="\\n")
    """
  python = Tool {
    command: ["python3", "-c", echo],
    operands: :after_marker("--"),
    argument_files: FileSupport { syntax: :lines },
  }

  check_file_syntax(folder, python, awkward + ["-h"])
  check_reader(folder, python)

  // Python builds the command lines for Windows itself, on any system.
  quote = "import subprocess, sys; print(subprocess.list2cmdline(['tool'] + sys.argv[1:]), end='')"
  job = Job { operands: literals(awkward + [""]) }
  theirs = run_all(
    folder,
    arglist.plan(Tool { command: ["python3", "-c", quote] }, job, Limit.bytes(1000)),
  )
  ours = arglist.plan(Tool { command: ["tool"] }, job, Limit.windows())[0].windows_command_line()
  check(ours == theirs, "Python quotes for Windows as we do")
}

// Saves 201 files in `folder`, each with its number, and returns their names.
fn save_many(folder: Path) -> List<Text> {
  odd = awkward + ["-", "-v", "--null", "@at", "new\nline", "return\r", `a\n`]
  names = odd + List.filled_by(201 - odd.size, number => "file number {number}")
  io.make_folders(folder)
  for number, name in names { io.save("{folder}/{name}", "{number}\n", durable: false) }
  names
}

// Returns what a job printed, which is too long for a command line but has to be one invocation.
fn run_with_lists(folder: Path, tool: Tool, job: Job) -> Text {
  run_all(
    folder,
    arglist.plan(
      tool,
      Job { ..job, is_indivisible: true, file_stem: "-the list" },
      Limit.bytes(1000),
    ),
  )
}

fn check_tar(folder: Path) {
  if not exec.output("tar --version").contains("GNU tar") { return }

  // Without "--no-unquote", tar reads backslashes on its command line, but not in a NUL list.
  tar = Tool {
    command: ["tar", "--no-unquote", "-c", "-f", "o.tar"],
    options: [Option { name: "-C", takes: :text, scope: :one_way }],
    operands: :escaped_by("--add-file", :equals),
  }

  names = save_many("{folder}/p")
  _ = save_many("{folder}/q")
  operands = ["p", "q"].flat_map(inner => {
    names.map(name => Operand.path(name, [Setting.text("-C", "{folder}/{inner}")]))
  })

  job = Job { operands }
  _ = run_all(folder, arglist.plan(tar, job, Limit.bytes(100_000)))
  expected = io.read("{folder}/o.tar")
  for support in [
    ListSupport { name: "-T", companions: ["--null"], ending: :nul, kind: :positional },
    ListSupport { name: "-T", ending: :line_feed, special_beginnings: ["-"], kind: :positional },
  ] {
    io.remove("{folder}/o.tar")
    _ = run_with_lists(folder, Tool { ..copy tar, operand_lists: support }, job)
    check(io.read("{folder}/o.tar") == expected, "tar makes the same archive through lists")
  }
}

fn check_sort(folder: Path) {
  sort = Tool {
    command: ["sort", "-n"],
    operands: :after_marker("--"),
    operand_lists: ListSupport {
      name: "--files0-from",
      spelling: :equals,
      ending: :nul,
      kind: :sole,
    },
  }

  names = save_many(folder)
  printed = run_with_lists(folder, sort, Job { operands: names.map(name => Operand.path(name)) })
  check(
    printed == List.filled_by(names.size, number => "{number}\n").join(""),
    "sort reads each file in its list",
  )
}

fn check_git(folder: Path) {
  git = Tool {
    command: ["git", "--literal-pathspecs", "add"],
    operands: :after_marker("--"),
    operand_lists: ListSupport {
      name: "--pathspec-from-file",
      spelling: :equals,
      companions: ["--pathspec-file-nul"],
      ending: :nul,
      kind: :sole,
    },
  }

  names = save_many(folder)
  _ = exec.output("git init --quiet", start_in(folder))
  _ = run_with_lists(folder, git, Job { operands: names.map(name => Operand.path(name)) })
  added = exec.output("git ls-files -z", start_in(folder))
  check(added == names.sorted().join("\0") + "\0", "git adds just the files in its list")
}

// git takes a leading ":" for the start of a pathspec's magic.
fn check_git_rm(folder: Path) {
  git = Tool {
    command: ["git", "rm", "-f"],
    operands: :after_marker("--"),
    always_prefixes_paths: true,
  }

  io.make_folders(folder)
  for name in ["a.txt", ":a.txt"] { io.save("{folder}/{name}", "text\n", durable: false) }
  _ = exec.output("git init --quiet", start_in(folder))
  _ = exec.output("git add .", start_in(folder))

  _ = run_all(
    folder,
    arglist.plan(git, Job { operands: [Operand.path(":a.txt")] }, Limit.bytes(100)),
  )
  check(
    exec.output("git ls-files", start_in(folder)) == "a.txt\n",
    "git removes the file that's named",
  )
}

// awk takes "n=1.txt" for an assignment.
fn check_awk(folder: Path) {
  awk = Tool { command: ["awk", "\{print}"], always_prefixes_paths: true }
  names = ["first", "n=1.txt"]
  for name in names { io.save("{folder}/{name}", "{name}\n", durable: false) }

  job = Job { operands: names.map(name => Operand.path(name)) }
  printed = run_all(folder, arglist.plan(awk, job, Limit.bytes(100)))
  check(printed == "first\nn=1.txt\n", "awk reads each file")
}

// All that the kernel leaves for the arguments of a program that isn't a script.
fn exact_room(folder: Path, program: Str) -> Int {
  arg_max = exec.output("getconf ARG_MAX").trim().to_int() else panic("ARG_MAX isn't a number")
  environment = exec.output("env", start_in(folder)).lines().sum(variable => variable.size + 9)

  // The kernel stops at 6 MiB, whatever getconf says.
  min(arg_max, 6 << 20) - environment - (program.size + 1)
}

// The limit as README.md says to work it out.
fn advised_limit(folder: Path, program: Str) -> Limit {
  Limit.linux(exact_room(folder, program) - 2048)
}

// Fills command lines to the kernel's limit, with the longest argument that it allows among them.
fn check_linux(folder: Path) {
  program = "/bin/echo"
  limit = Limit.linux(exact_room(folder, program))
  texts = ["x".repeat(131_071)] + List.filled_by(600_000, number => "{number}")
  planned = arglist.plan(Tool { command: [program] }, Job { operands: literals(texts) }, limit)
  check(planned.size > 1, "the job passes the kernel's limit")
  check(
    run_all(folder, planned).replace("\n", " ") == texts.join(" ") + " ",
    "echo gets everything",
  )

  crowded = Invocation { ..planned[0], arguments: planned[0].arguments + texts[1..11] }
  check((run(folder, crowded) catch _ { "refused" }) == "refused", "the first invocation is full")
}

// Saves a script that's only a "#!" line, and returns its path.
fn save_script(folder: Path, name: Str, line: Str) -> Text {
  io.save("{folder}/{name}", "#!{line}\n", durable: false)
  _ = exec.output(exec.any_command(["chmod", "+x", name]), start_in(folder))
  "{folder}/{name}"
}

// The kernel adds a script's interpreter to its arguments.
fn check_script(folder: Path) {
  script = save_script(folder, "go.sh", "/usr/bin/env true")
  job = Job { operands: List.filled_by(1_000_000, number => Operand.path("f{number}")) }
  planned = arglist.plan(Tool { command: [script] }, job, advised_limit(folder, script))
  check(planned.size > 1, "the script's job passes the kernel's limit")
  _ = run_all(folder, planned)
}

// A script's interpreter may be a script too, and the kernel adds the line of each, up to 255
// bytes.
fn check_interpreters(folder: Path) {
  // Empty operands cost least, so they leave the least room unused.
  job = Job { operands: List.filled(800_000, Operand.literal("")) }
  for padding in [0, 253] {
    var program: Text = "/bin/true"
    for depth in 1..=4 {
      line = "{program} ".pad_end(padding, 'x')
      program = save_script(folder, "script-{padding}-{depth}", line)
      planned = arglist.plan(Tool { command: [program] }, job, advised_limit(folder, program))
      check(planned.size > 1, "the script's job passes the kernel's limit")
      _ = run(folder, planned[0])
    }
  }
}

fn is_installed(program: Str) -> Bool {
  found = exec.run(exec.any_command(["sh", "-c", "command -v {program}"])).code() == 0
  if not found { Log.line("skipping {program}, which isn't installed") }
  found
}

fn main() {
  io.with_temp_folder(folder => {
    if is_installed("gcc") {
      check_gcc(folder)
      check_gcc_base_names("{folder}/gcc")
    }

    if is_installed("c++filt") { check_binutils(folder) }
    if is_installed("llvm-undname") { check_llvm(folder) }
    if is_installed("java") { check_java(folder) }
    if is_installed("python3") { check_python(folder) }
    if is_installed("tar") { check_tar(folder) }
    if is_installed("sort") { check_sort("{folder}/sort") }
    if is_installed("git") {
      check_git("{folder}/git")
      check_git_rm("{folder}/git-rm")
    }

    if is_installed("awk") { check_awk(folder) }
    if exec.output("uname") == "Linux\n" {
      check_linux(folder)
      check_interpreters(folder)
      check_script(folder)
    }
  })
}
