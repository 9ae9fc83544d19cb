#!/bin/sh
# Adds the package to a new project as README.md says, and releases and runs some programs there. An
# importer proves some of the package's claims again, with fewer facts to go by, so the package's
# own proofs can't show that this works.
set -eu

package=$PWD
scratch=$(mktemp -d)
trap 'rm -rf "$scratch"' EXIT

stet new "$scratch/importer" tool empty
cd "$scratch/importer"
stet add "$package" stats/steady

# Takes what src/main.stet should print.
expect_release() {
  stet prove
  stet release -o out/program
  printed=$(out/program)
  [ "$printed" = "$1" ] || { echo "it printed $printed, and not $1"; exit 1; }
}

every_call=$package/test/every_call.stet
sed 's|^import steady|import stats/steady|' "$every_call" > src/main.stet
expect_release "$(cd "$package" && stet run "$every_call")"

# README.md's example is its one block of Stet, and the indented lines after it are what it prints.
readme=$package/README.md
sed -n '/^```stet$/,/^```$/p' "$readme" | grep -v '^```' > src/main.stet
expect_release "$(sed -n '/^That prints:$/,/^[^ ]/s/^    //p' "$readme")"

# What an importer has to prove depends on its calls, so a small program is tried too.
for evidence in 'Counts(228, 4100)' 'Measurements([28.0, 30.0])'; do
  kind=${evidence%%(*}
  cat > src/main.stet << END
import stats/steady { $kind, Tree }

fn main() {
  var tree = Tree<$kind>.new()
  tree.add(["North", "Leeds"], $evidence)
  estimates = tree.estimate()
  for region in estimates.root().children() { Console.print(region.name()) }
}
END
  expect_release North
done
