#!/bin/bash
# Proves, releases and runs programs in new projects that add the package, as its users do. They
# prove its inner claims again, without proofs/found/, so the package's own proofs can pass when
# theirs don't. It takes a few minutes.

set -euo pipefail

package=$(cd "$(dirname "$0")/.." && pwd)
work=$(mktemp -d)
trap 'rm -rf "$work"' EXIT

# A user doesn't have the proofs that this machine has kept.
export STET_CACHE=$work/cache

# Takes a name, a program and what that has to print.
check() {
  echo "== $1"
  stet new "$work/$1" tool empty > /dev/null
  cd "$work/$1"
  stet add "$package" art/enlarger > /dev/null
  echo "$2" > src/main.stet
  { stet prove && stet release; } > log 2>&1 || { sed "s/^/$1: /" log; exit 1; }
  diff <(echo "$3") <(out/main)
}

# Takes a language and a number, and prints that block of the README's code.
readme_block() {
  awk -v fence="\`\`\`$1" -v wanted="$2" '
    /^```/ { is_inside = $0 == fence && ++count == wanted; next }
    is_inside' "$package/README.md"
}

# Each of the README's examples is followed by what it prints.
for n in $(seq "$(grep -c '^```stet' "$package/README.md")"); do
  check "readme_$n" "$(readme_block stet "$n")" "$(readme_block text "$n")"
done

# Every program below draws this picture, once for each call that it's given.
doubled="00000000 00000000 00110000 00111000 00011100 00001100 00000000 00000000"

# Takes a name and some calls.
check_calls() {
  check "$1" "
import art/enlarger

fn show(large: enlarger.Image) {
  rows = List.filled_by(large.height, y => large.row(y).map(color => \"{color}\").join(\"\"))
  Console.print(rows.join(\" \"))
}

fn main() {
  sprite = enlarger.Image.new(4, 4, [0, 0, 0, 0, 0, 1, 0, 0, 0, 0, 1, 0, 0, 0, 0, 0])
$(printf '  show(%s)\n' "${@:2}")
}" "$(for _ in "${@:2}"; do echo "$doubled"; done)"
}

frames='[enlarger.Frame { x: 0, y: 0, width: 4, height: 4 }]'
map='enlarger.TileMap { columns: 1, rows: 1, cells: [enlarger.MapCell { tile: 0 }] }'

declare -A rule_sets=(
  [default]='enlarger.RuleSet.default(:double)'
  [own]='enlarger.RuleSet.new(:double, enlarger.default_rules(:double)[1..])'
)

# What a program has to prove depends on what it reaches, so each call is tried alone too.
every_call=()
for kind in default own; do
  rules=${rule_sets[$kind]}
  calls=(
    "$rules.enlarge(sprite)"
    "$rules.enlarge(sprite, :horizontal, background: 0)"
    "$rules.enlarge_sheet(sprite, 4, 4)"
    "$rules.enlarge_atlas(sprite, $frames)"
    "enlarger.lay_map($rules.enlarge_maps(sprite, 4, 4, [$map]).sheet, 8, 8, $map)"
  )

  started=()
  for n in "${!calls[@]}"; do
    check_calls "${kind}_$n" "${calls[$n]}" &
    started+=($!)
  done

  has_failed=false
  for job in "${started[@]}"; do wait "$job" || has_failed=true; done
  if $has_failed; then exit 1; fi
  every_call+=("${calls[@]}")
done

for name in $(sed -En 's/^pub fn ([A-Za-z_.]+)\(.*/\1/p' "$package/enlarger.stet"); do
  [[ ${every_call[*]} == *".${name#*.}("* ]] || { echo "No program calls $name."; exit 1; }
done

check_calls every_call "${every_call[@]}"

echo "Every program was released."
