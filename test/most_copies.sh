#!/bin/sh
# With the default limit, no text's counts make reading crash in JavaScript or Wasm either.
set -eu

stet run test/most_copies.stet --wasm

# All of the shapes take over a minute in JavaScript, so slow/most_copies.sh tries those.
stet run test/most_copies.stet --js -- quick
