#!/bin/sh
# Runs each whole program in README.md from another project, and compares what it prints with the
# text that's shown after it.
set -e

package=$PWD
host=$(mktemp -d)
trap 'rm -rf "$host"' EXIT
cd "$host"
mkdir src
head -n 1 "$package/package.stet" > package.stet
stet add "$package" lab/deframer

# A whole program is a block of Stet that begins with an import.
awk '
  /^```/ { kind = substr($0, 4); file = ""; if (kind == "text") file = count ".expected"; next }
  kind == "stet" && /^import / && file == "" { file = ++count ".program" }
  file != "" { print > file }
' "$package/README.md"

test "$(ls *.program | wc -l)" -eq 3
for program in *.program; do
  cp "$program" src/main.stet
  stet build src/main.stet --dev -o example
  ./example > printed 2>&1
  diff "${program%.program}.expected" printed
done
