#!/bin/sh
# Runs each question in README.md, and compares the answer with the block that follows it there.
set -eu

project=$(cd "$(dirname "$0")/.." && pwd)
cp -R "$project/examples" .
awk '
  sub(/^    tmp\/main /, "") { count++; print > ("question" count); next }
  /^```/ { is_in_block = !is_in_block; next }
  is_in_block { print > ("question" count ".answer") }
' "$project/README.md"

for question in question*[0-9]; do
  "$PROGRAM" $(cat "$question") > out
  diff "$question.answer" out
done
