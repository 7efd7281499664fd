#!/bin/sh
# Ships programs that use the package, each from a new project, as README.md says to. A caller
# proves the package's claims again, without proofs/found, so it can fail where the package passes.

set -eu
package=$PWD
scratch=$(mktemp -d)
trap 'rm -rf "$scratch"' EXIT

# Usage: ship NAME OUTPUT < PROGRAM
ship() (
  echo "Shipping $1"
  stet new "$scratch/$1" tool empty > /dev/null
  cd "$scratch/$1"
  stet add "$package" sky/remap > /dev/null
  cat > src/main.stet
  stet prove --thorough
  stet release
  output=$(out/main)
  [ "$output" = "$2" ] || { echo "It printed '$output', and not '$2'"; exit 1; }
)

awk '/^```$/ { exit } found; /^```stet$/ { found = 1 }' README.md |
  ship example "remap: copied 576 of 4000006 bytes"
