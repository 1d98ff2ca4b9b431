#!/bin/sh
# A small count doesn't decide whether a huge text loads. This needs some 3 GB of memory, so the
# gate doesn't run it. Run it from the package's folder, after any change to reading.
set -eu

stet run slow/huge_texts.stet --wasm -- after
stet run slow/huge_texts.stet --wasm -- within
NODE_OPTIONS=--max-old-space-size=4096 stet run slow/huge_texts.stet --js -- parts
