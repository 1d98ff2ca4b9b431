#!/bin/sh
# The time to read a text grows in step with it and its copies, in JavaScript and Wasm too.
set -eu

stet run test/many_counts.stet --wasm
stet run test/many_counts.stet --js
