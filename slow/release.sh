#!/bin/bash
# Proves, releases and runs programs in new projects that add the package, as its users do. They
# prove its inner claims again, without proofs/found/, so the package's own proofs can pass when
# theirs don't. It takes some minutes.

set -euo pipefail

package=$(cd "$(dirname "$0")/.." && pwd)
work=$(mktemp -d)
trap 'rm -rf "$work"' EXIT

# A user doesn't have the proofs that this machine has kept.
export STET_CACHE=$work/cache

# Takes a name, a program and what that has to print.
check() {
  echo "== $1"
  stet new "$work/$1" tool empty > /dev/null
  cd "$work/$1"
  stet add "$package" art/enlarger > /dev/null
  echo "$2" > src/main.stet
  stet prove
  stet release
  diff <(echo "$3") <("out/$1")
}

tile_maps=$(sed -n '/^## Tile maps/,/^In detail/p' "$package/README.md")
check readme_maps \
  "$(sed -n '/^```stet/,/^```$/{/^```/!p}' <<< "$tile_maps")" \
  "$(sed -n '/^It prints/,$s/^    //p' <<< "$tile_maps")"

check one_frame '
import art/enlarger { Frame, Image, RuleSet }

fn main() {
  sprite = Image.new(4, 4, [0, 0, 0, 0, 0, 1, 0, 0, 0, 0, 1, 0, 0, 0, 0, 0])
  frames = [Frame { x: 0, y: 0, width: 4, height: 4 }]
  large = RuleSet.default(:double).enlarge_atlas(sprite, frames)
  rows = List.filled_by(large.height, y => large.row(y).map(color => "{color}").join(""))
  Console.print(rows.join(" "))
}' "00000000 00000000 00110000 00111000 00011100 00001100 00000000 00000000"

echo "Every program was released."
