#!/bin/sh
# With the default limit, no text's counts make reading crash in JavaScript or Wasm either.
set -eu

stet run test/most_copies.stet --wasm

# The tests of memory are native, and a tree is laid out differently in JavaScript. So this heap
# holds the copies to what README.md says they take there.
NODE_OPTIONS=--max-old-space-size=200 stet run test/most_copies.stet --js
