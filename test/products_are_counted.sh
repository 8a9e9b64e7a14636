#!/bin/sh
# The claims about multiplications only count those that go through product.stet. A hash overflows a
# plain `*`, so this looks for the other ways to multiply one, in the modules that assign visitors.

test -f product.stet || exit 1
for module in *.stet; do
  if [ "$module" != product.stet ] && grep -HnE '\*%|mul_high|mul_div|_mul\(|i128' "$module"; then
    echo "Use product.low or product.high there, so that it's counted." >&2
    exit 1
  fi
done
