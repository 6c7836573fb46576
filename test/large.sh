#!/bin/sh
# Runs a long chain of forward references, a long cycle and a number with a million digits.
set -e

awk 'BEGIN { for (i = 0; i < 200000; i++) printf "c%d = mix(c%d, c%d 30%%)\n", i, i + 1, i + 1 }' > chain

{ cat chain; echo 'c200000 = #c838'; } | "$PROGRAM" --to hsl > out
[ "$(grep -cF '= hsl(33.3 60% 50% / .533)' out)" = 200001 ]

code=0
{ cat chain; echo 'c200000 = c0'; } | "$PROGRAM" 2> err || code=$?
[ "$code" = 1 ]
[ "$(grep -c 'in terms of itself' err)" = 200001 ]

{ printf 'rgb(255.'; head -c 1000000 /dev/zero | tr '\0' 0; echo '1 0 0)'; } > long
[ "$("$PROGRAM" long --palette-only 2> err)" = '#f00' ]
grep -q 'clamped to 255$' err

# This color is the slowest to write in hsl(), since so many hues and saturations are near it.
yes '#fffffe' | head -n 2000 | timeout 60 "$PROGRAM" --to hsl --palette-only > out
[ "$(grep -cxF 'hsl(60 9% 99.8%)' out)" = 2000 ]

# The chain is already linked, and has no spare digits.
{ cat chain; echo 'c200000 = #c838'; } > linked
"$PROGRAM" linked --link --palette-only | cmp - linked

# With both options: 100,000 random swatches, and then 18^4 different colors packed side by side.
awk 'BEGIN {
  srand(1)
  for (i = 0; i < 100000; i++) printf "c%d = #%04x%04x\n", i, rand() * 65535, rand() * 65535
}' > random
timeout 30 "$PROGRAM" random --link --near 32 > out
[ "$(grep -c ' from ' out)" -gt 99000 ]

awk 'BEGIN {
  for (i = 0; i < 104976; i++) printf "#%02x%02x%02x%02x\n", i % 18, i / 18 % 18, i / 324 % 18, i / 5832
}' > packed
timeout 30 "$PROGRAM" packed --link --near 32 > out
[ "$(grep -c '  1 from ' out)" = 104975 ]

# With --names, 200,000 swatches have a name to write, and half of those names are hidden.
awk 'BEGIN { for (i = 0; i < 100000; i++) printf "a%d = #ffd700\nb%d = #000080\n", i, i }' > named
echo 'navy = #124' >> named
timeout 30 "$PROGRAM" named --names --palette-only > out
sed 's/#ffd700/gold/' named | cmp - out

# 100,000 swatches are alike to gold, and as many lines use it.
awk 'BEGIN {
  for (i = 0; i < 100000; i++) {
    name = "gold!"
    for (n = i; n > 0; n = int(n / 2)) name = name (n % 2 ? "-" : "_")
    print name " = #c90\ngold"
  }
}' > alike
code=0
timeout 30 "$PROGRAM" alike 2> err || code=$?
[ "$code" = 1 ]
[ "$(grep -c 'may mean "gold!" on line 1$' err)" = 100000 ]
