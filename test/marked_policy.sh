#!/bin/sh
# Fails if anything in the package but the marked call can get hold of an accepting Policy, which a
# constant needs in order to hold an accepting deframer, and a function to set its private fields.
#
# The claims in deframer.stet don't see into a constant or a default. But neither may call a
# `restricted fn`, so this checks a copy of the package in which Policy.accepting is one. The real
# one can't be, or each bench tool would have to give the package a grant.
set -e

package=$PWD
copy=$(mktemp -d)
trap 'rm -rf "$copy"' EXIT
cd "$copy"

# Copies the package. All of policy.stet is replaced, so that a second way to make a Policy there
# is of no use either.
make_copy() {
  mkdir -p laws
  cp "$package"/*.stet .
  cp "$package"/laws/*.stet laws
  sed 's/fn accepting_damaged(.*) -> Deframer/& uses policy.Policy.accepting/' \
    "$package/deframer.stet" > deframer.stet
  cat > policy.stet <<'END'
pub type Policy { pub readonly accepts_damaged: Bool }

pub fn Policy.dropping() -> Policy { Policy { accepts_damaged: false } }

pub restricted fn Policy.accepting() -> Policy { Policy { accepts_damaged: true } }
END
}

make_copy
if ! stet check; then
  echo "this may be a way to damaged bytes without the marked call: see the top of $0" >&2
  exit 1
fi

# The rest shows that this check catches what it should, and lets a harmless constant by.

# Adds the code $1 to deframer.stet, and expects a refusal that matches $2.
expect_refusal() {
  make_copy
  printf '\n%s\n' "$1" >> deframer.stet
  if stet check > refusal 2>&1 || ! grep -q "$2" refusal; then
    echo "this should have been refused with '$2': $1" >&2
    cat refusal >&2
    exit 1
  fi
}

in_constant='error: impure-contract: .*Policy.accepting'

expect_refusal 'pub const leak: Deframer = fresh(Policy.accepting(), none)' "$in_constant"
expect_refusal 'const lax = Policy.accepting()
pub fn leak(edit link: Deframer) { (link.policy, link.accepts_damaged) = (lax, true) }' \
  "$in_constant"

# The same, by way of a helper or a field's default.
expect_refusal 'fn lax() -> Deframer { fresh(Policy.accepting(), none) }
pub const leak: List<Deframer> = [lax()]' "$in_constant"
expect_refusal 'pub data Leak { link: Deframer = fresh(Policy.accepting(), none) }' "$in_constant"

# The package makes the marked call for the importer.
expect_refusal 'pub fn leak() -> Deframer uses accepting_damaged { accepting_damaged() }' \
  'error: missing-uses: .*Policy.accepting'

make_copy
printf '\n%s\n' 'pub const no_leak: Deframer = Deframer.new()' >> deframer.stet
stet check
