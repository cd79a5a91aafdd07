#!/bin/sh
# Runs each of the README's examples. One has to print just what the comments on its `Console.print`
# lines show.
set -e
mkdir -p tmp
folder=$(mktemp -d tmp/readme.XXXXXX)
trap 'rm -r "$folder"' EXIT

# A program inside the package imports it without the scope that a user gives it.
sed 's|^import rail/|import |' README.md | awk -v folder="$folder" '
  /^```stet/ { count += 1; file = folder "/example" count ".stet"; next }
  /^```/ { file = "" }
  file { print > file }
'

for example in "$folder"/*.stet; do
  stet run "$example" > "$folder/printed"
  sed -n 's|.*Console\.print(.*)  // ||p' "$example" | diff - "$folder/printed"
done
