#!/bin/sh
# The time to read a text grows in step with it and its copies, in JavaScript and Wasm too.
set -eu

# The compiler finds some of the code that's quadratic in JavaScript.
report=$(stet build test/many_counts.stet --js tmp/many_counts 2>&1)
if echo "$report" | grep slow-in-javascript >&2; then exit 1; fi

stet run test/many_counts.stet --wasm
stet run test/many_counts.stet --js
