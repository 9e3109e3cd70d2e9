#!/bin/sh
# A literal has to build just when `Ratio.parse` reads its text, and be the same number. Only a build
# can show that, so this writes small programs that use the package.
set -eu
mkdir -p tmp/literals
program=tmp/literals/main.stet

digits() { printf "%0$1d" 0 | tr 0 "$2"; }

# Every way to write a number, on both sides of 64 and 128 bits, and with the most digits allowed.
readable() {
  for count in 1 18 19 20 38 39 40 500 4999; do
    long=$(digits "$count" 9)
    echo "9$long -$long +$long 0.$long -$long.5 1/9$long $long/7 $long/$long $(digits "$count" 0)"
  done
}

{
  echo 'import timelines { Ratio }'
  echo 'fn same(literal: Ratio, text: Str) { if Ratio.parse(text) != literal { panic("differs") } }'
  echo 'const tick: Ratio = "0.0020833333333333333"'
  echo 'fn main() {'
  echo '  same(tick, "0.0020833333333333333")'
  for text in $(readable); do echo "  same(\"$text\", \"$text\")"; done
  echo '}'
} > "$program"
stet run "$program"

for text in 1/0 "$(digits 30 9)/0" "" 1e3 1.5/2 "$(digits 5001 7)"; do
  echo "import timelines { leaf }
fn main() { _ = leaf(0, \"$text\") }" > "$program"
  if message=$(stet check "$program" 2>&1); then
    echo "the literal \"$text\" should be refused"
    exit 1
  fi

  echo "$message" | grep -q 'a Ratio looks like' || { echo "$message"; exit 1; }
done

rm -r tmp/literals
