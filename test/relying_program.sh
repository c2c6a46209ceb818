#!/bin/sh
# Releases a program whose own claim rests on `plan`. That proves the package's claims again, under
# the importer's rules and without proofs/found/, so it can fail where `stet prove` here passes.
set -eu

package=$PWD
work=$(mktemp -d)
trap 'rm -rf "$work"' EXIT

# A user's machine has none of this one's proofs.
export STET_CACHE="$work/cache"
mkdir -p "$STET_CACHE" "$work/program/src"
cd "$work/program"
head -n 1 "$package/package.stet" > package.stet
cat > src/main.stet <<'END'
import tools/arglist { Invocation, Job, Limit, Operand, Tool }

fn plan(tool: Tool, job: Job, limit: Limit) -> List<Invocation> {
  claim if succeeds and job.is_indivisible { result.size <= 1 }

  arglist.plan(tool, job, limit)
}

fn main() {
  job = Job { operands: [Operand.path("-a")], is_indivisible: true }
  Console.print(plan(Tool { command: ["t"] }, job, Limit.bytes(9))[0].arguments.join(" "))
}
END

stet add "$package" tools/arglist
stet release
test "$(out/main)" = "t ./-a"
