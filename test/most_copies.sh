#!/bin/sh
# With the default limit, no text's counts make reading crash in JavaScript or Wasm either.
set -eu

stet run test/most_copies.stet --wasm
stet run test/most_copies.stet --js
