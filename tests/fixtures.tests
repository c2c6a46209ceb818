// The tools and names that several files of tests use. A test that needs something else of a tool
// changes a copy, as in `Tool { ..tar, operands: :plain }`.

import arglist { FileSupport, ListSupport, Option, Tool }

pub const gcc = Tool {
  command: ["gcc"],
  options: [
    Option { name: "-c" },
    Option { name: "-x", takes: :text, scope: :sticky(["-x", "none"]) },
  ],
  argument_files: FileSupport { syntax: :gnu },
}

// It has a late marker, since all of its options go between operands.
pub const sticky_cc = Tool {
  command: ["cc"],
  options: [
    Option { name: "-n", scope: :next_operand },
    Option { name: "-x", takes: :text, scope: :sticky(["-x", "none"]) },
    Option { name: "-s", scope: :sticky(["-S"]) },
    Option { name: "-e", takes: :list, spelling: :joined, scope: :sticky(["-E"]) },
    Option { name: "-C", takes: :text, scope: :one_way },
    Option { name: "-k", takes: :list, spelling: :joined, scope: :one_way },
  ],
  operands: :after_marker("--"),
}

pub const files0_from = ListSupport {
  name: "--files0-from",
  spelling: :equals,
  ending: :nul,
  kind: :sole,
}

pub const sort = Tool {
  command: ["sort"],
  options: [Option { name: "-u" }],
  operands: :after_marker("--"),
  operand_lists: files0_from,
}

pub const files_from = ListSupport {
  name: "-T",
  companions: ["--null"],
  ending: :nul,
  kind: :positional,
}

pub const tar = Tool {
  command: ["tar"],
  options: [
    Option { name: "-c" },
    Option { name: "-f", takes: :text },
    Option { name: "-C", takes: :text, scope: :one_way },
  ],
  operands: :escaped_by("--add-file", :equals),
  operand_lists: files_from,
}

pub const tar_without_companions = Tool {
  ..tar,
  operand_lists: ListSupport { ..files_from, companions: [] },
}

// These are longer than the name of a list or an argument file, so that using one saves room.
pub const a = "a".repeat(20)
pub const b = "b".repeat(20)
pub const c = "c".repeat(20)
pub const d = "d".repeat(20)
