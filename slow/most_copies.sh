#!/bin/sh
# Tries every shape of count at the default limit in JavaScript. Run this from the package's folder.
set -eu

stet run test/most_copies.stet --js
