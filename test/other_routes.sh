#!/bin/sh
# Shows that a change to the package can't open a second way to damaged bytes. Each case adds some
# code to a copy of deframer.stet, and expects the compiler to refuse it.
set -e

package=$PWD
copy=$(mktemp -d)
trap 'rm -rf "$copy"' EXIT
cd "$copy"

# Adds the code $1, and expects a refusal that matches $2. Any code in $3 goes in open_frame.stet,
# where it can reach the open frame's digest.
expect_refusal() {
  mkdir -p laws
  cp "$package"/*.stet .
  cp "$package"/laws/*.stet laws
  printf '\n%s\n' "$1" >> deframer.stet
  if [ -n "$3" ]; then printf '\n%s\n' "$3" >> open_frame.stet; fi
  if stet check deframer.stet > refusal 2>&1 || ! grep -q "$2" refusal; then
    echo "this should have been refused with '$2': $1" >&2
    cat refusal >&2
    exit 1
  fi
}

# The importer chooses, as it could if a private constructor were made public.
expect_refusal 'pub fn leak(policy: Policy) -> Deframer { fresh(policy, none) }' \
  'error: not-listed: .*Policy'
expect_refusal 'pub type Leak = Policy' 'error: other-route: .*Policy.accepting'

# The package chooses for it, in a call that isn't marked.
expect_refusal 'pub fn leak() -> Deframer { fresh(Policy.accepting(), none) }' \
  'error: other-route: .*Policy.accepting'
expect_refusal 'pub fn leak() -> Deframer { fresh(Policy { accepts_damaged: true }, none) }' \
  'error: private-field: .*Policy'
expect_refusal 'pub fn leak() -> Deframer { accepting_damaged() }' \
  'error: missing-uses: .*accepting_damaged'

# The policy is kept in a constant, where the claim about Policy.accepting can't see it.
expect_refusal 'const lax = Policy.accepting()
pub fn leak() -> Deframer { fresh(lax, none) }' 'error: other-route: .*fresh'
expect_refusal 'const lax = Policy.accepting()
pub fn leak(wire: Bits) -> Report { frame.read(wire, 0, wire.size, 0, :flag, lax) }' \
  'error: other-route: .*frame.read'
expect_refusal 'const lax = Policy.accepting()
pub fn leak(edit link: Deframer) -> Report? {
  edit open = link.open else return none
  open.close(link.window, link.window.bits.size, :cut, lax, none)
}' 'error: other-route: .*frame.read'

# The bytes are recovered without the check.
expect_refusal 'pub fn leak(wire: Bits) -> Bits { stuffing.unstuff(wire, 0, wire.size) }' \
  'error: other-route: .*unstuff'

# The first byte of a frame that's too long is taken from its digest, which may have failed.
expect_refusal 'pub fn leak(link: Deframer) -> u8? { link.open?.digest?.first }' \
  'error: private-field: .*OpenFrame'
expect_refusal 'pub fn leak(link: Deframer) -> u8? { (try link.open).leak() }' \
  'error: private-field: .*Digest' \
  'pub fn OpenFrame.leak(self) -> u8? { @digest?.first }'
expect_refusal 'const lax = Policy.accepting()
pub fn leak(link: Deframer) -> FirstByte? { (try link.open).leak(lax) }' \
  'error: other-route: .*Digest.first_byte' \
  'pub fn OpenFrame.leak(self, policy: Policy) -> frame.FirstByte? {
  (try @digest).first_byte(policy, proof_only([]))
}'
