#!/bin/sh
# The program in README.md runs as it's shown, and prints what its comments say.
set -eu

package=$PWD
work=$(mktemp -d)
trap 'rm -rf "$work"' EXIT

stet new "$work/example" tool empty > /dev/null
cd "$work/example"
sed -n '/^```stet$/,/^```$/p' "$package/README.md" | grep -v '^```' > src/main.stet
stet add "$package" trees/canontree > /dev/null
stet run > "$work/printed"
sed -n 's|.*  // ||p' src/main.stet | diff - "$work/printed"
