#!/bin/sh
# Runs each program in README.md and REFERENCE.md, and checks that it prints what the page shows
# after it. Inside the package, its name has no scope.
set -e

mkdir -p tmp
folder=$(mktemp -d tmp/examples_XXXXXX)
trap 'rm -rf "$folder"' EXIT

awk -v folder="$folder" '
  /^```stet$/ { count += 1; file = folder "/example" count ".stet"; next }
  /^```text$/ { file = folder "/example" count ".shown"; next }
  /^```$/ { file = "" }
  file { sub("^import local/phrases", "import phrases"); print > file }
' README.md REFERENCE.md

for example in "$folder"/*.stet; do
  printed=$(stet run "$example")
  printf '%s\n' "$printed" | diff "${example%.stet}.shown" -
done
