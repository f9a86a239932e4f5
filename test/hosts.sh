#!/bin/sh
# Adds the package to another project, and shows that a program there can forbid the marked call,
# and can make claims about a deframer.
set -e

package=$PWD
host=$(mktemp -d)
trap 'rm -rf "$host"' EXIT
cd "$host"
mkdir src
head -n 1 "$package/package.stet" > package.stet
stet add "$package" lab/deframer

# Writes a program that gives a bad frame of three bytes to the deframer that $1 makes.
write_program() {
  cat > src/main.stet <<END
import lab/deframer { Bits }

fn main() {
  var link = $1
  for report in link.push(Bits.parse("01111110 00010010 00000000 00000000 01111110")) {
    Console.print(match report.contents {
      :damaged(_) => "damaged"
      :too_long(long) if long.first_byte is :damaged(_) => "damaged"
      :too_long(long) if long.first_byte is :checked(_) => "checked"
      :checked(_) => "checked"
      :dropped | :too_long(_) => "withheld"
    })
  }
}
END
}

expect_output() {
  stet build src/main.stet --dev -o program
  test "$(./program)" = "$1"
}

expect_refusal() {
  if stet build src/main.stet --dev -o program > refusal 2>&1; then
    echo "this should have been refused:" >&2
    cat src/main.stet >&2
    exit 1
  fi
  grep "$1" refusal
}

write_program 'deframer.accepting_damaged()'
expect_output damaged
write_program 'deframer.accepting_damaged(largest_payload: 2)'
expect_output damaged
write_program 'deframer.accepting_damaged(largest_payload: 0)'
expect_output damaged

printf '\nlimits\n  nobody may use lab/deframer.accepting_damaged\n' >> package.stet
for limit in '' 'largest_payload: 2' 'largest_payload: 0'; do
  write_program "deframer.accepting_damaged($limit)"
  expect_refusal 'over-limits: .*accepting_damaged, which nobody may use'

  write_program "deframer.Deframer.new($limit)"
  expect_output withheld
done

# The ban can't be dodged by setting the field.
write_program 'deframer.Deframer.new(); link.accepts_damaged = true'
expect_refusal 'error: private-field: .*Deframer'

# The counts and the limit can only be read.
for field in dropped_count spoiled_count skipped_count too_long_count largest_payload; do
  write_program "deframer.Deframer.new(); link.$field = 1"
  expect_refusal 'error: private-field: .*Deframer'
done

# A program's own claims can name the counts and the fields that only proofs keep.
cat > src/main.stet <<'END'
import lab/deframer { Bits, Deframer, Report }

fn feed(edit link: Deframer, chunk: Bits) -> List<Report> {
  claim link.heard == old link.heard + chunk.list()
  claim link.captured == old link.captured + chunk.list()
  claim link.spoiled_count
    == old link.spoiled_count + result.count(report => report.payload() is none)

  link.push(chunk)
}

fn main() {
  var link = Deframer.new()
  Console.print("{feed(edit link, deframer.encode("Hi"))}")
}
END
stet prove
