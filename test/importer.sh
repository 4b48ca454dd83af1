#!/bin/sh
# Adds the package to a new program that says `must not panic`, and proves that program. A user's
# prover doesn't take this package's own proofs on trust, so they can pass while this fails.
set -e

package=$PWD
folder=$(mktemp -d)
trap 'rm -rf "$folder"' EXIT

stet new "$folder/user" tool empty
cd "$folder/user"
stet add "$package" local/phrases

cat > src/main.stet <<'END'
must not panic

import local/phrases { Item, Links }

fn main() {
  links = Links.new([Item { kind: "V", text: "go" }], [none])
  Console.print("{phrases.to_tree(links).0.items.size}")
}
END

stet prove
