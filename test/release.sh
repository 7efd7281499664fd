#!/bin/sh
# Ships programs that use the package, each from a new project, as README.md says to. A caller
# proves the package's claims again, without proofs/found, so it can fail where the package passes.

set -eu
package=$PWD
scratch=$(mktemp -d)
trap 'rm -rf "$scratch"' EXIT

# Usage: ship NAME OUTPUT < PROGRAM
ship() (
  echo "Shipping $1"
  stet new "$scratch/$1" tool empty > /dev/null
  cd "$scratch/$1"
  stet add "$package" sky/remap > /dev/null
  cat > src/main.stet
  stet prove --thorough
  stet release
  output=$(out/main)
  [ "$output" = "$2" ] || { echo "It printed '$output', and not '$2'"; exit 1; }
)

awk 'found && /^```$/ { exit } found; /^```stet$/ { found = 1 }' README.md |
  ship example "remap: copied 576 of 4000006 bytes"

# Which claims a caller has to prove depends on the calls that it makes. Each line stands alone.
calls='_ = region.allocate(1)
_ = region.allocate_after(region.allocate(9), 9)
_ = region.allocate_before(region.allocate(9), 9)
region.free(region.allocate(9))
region.append(region.allocate(9), "new")
region.prepend(region.allocate(9), "new")
region.grow(region.allocate(9), 1, 2)
region.join(region.allocate(9), region.allocate(9))
region.trim(region.allocate(9), 1, 2)
region.roll(region.allocate(9), 3, "new")
_ = region.split(region.allocate(9), 3)
region.cut(region.allocate(9), 3, 3)
_ = region.read(region.allocate(9), 3, 3)
region.write(region.allocate(9), 3, "new")
block = region.allocate(9); region.scan(block, 3, 3, _ => {})
_ = region.size(region.allocate(9))
_ = region.address(region.allocate(9))
_ = region.free_pages() + region.page_size() + region.bytes().size
_ = region.translate(0)
region.compact()'

for name in $(sed -n 's/^pub fn Region\.\([a-z_]*\).*/\1/p' ./*.stet); do
  case "Region.new( $calls" in
    *".$name("*) ;;
    *) echo "No caller makes the call $name"; exit 1 ;;
  esac
done

program() {
  printf 'import sky/remap { Region }\n\nfn main() {\n  var region = Region.new(64)\n'
  echo "$1" | sed 's/^/  /'
  printf '  Console.print("done")\n}\n'
}

program "$calls" | ship every_call done
program '_ = region.allocate(1)' | ship one_byte done

[ "${1-}" = each ] || exit 0
number=0
echo "$calls" | while read -r call; do
  number=$((number + 1))
  program "$call" | ship "call_$number" done
done
