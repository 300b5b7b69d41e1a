#!/bin/sh
# Runs each example in README.md, and compares what it prints with the block that follows it.
set -eu

dir=tmp/readme
rm -rf "$dir"
mkdir -p "$dir"
trap 'rm -rf "$dir"' EXIT

# Inside this project, the package is imported by its bare name.
sed 's|^import local/denton|import denton|' README.md | awk -v dir="$dir" '
  /^```stet$/ { count++; file = dir "/example_" count ".stet"; next }
  /^```text$/ { file = dir "/example_" count ".txt"; next }
  /^```$/ { file = "" }
  file != "" { print > file }
'

for example in "$dir"/*.stet; do
  stet run "$example" > "$dir/printed"
  diff "${example%.stet}.txt" "$dir/printed"
done
