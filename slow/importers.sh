#!/bin/sh
# Proves and releases each program in importers/, in a new project that has added the package. An
# importer proves our claims again, without the proofs that are saved in proofs/, so one that only
# just passes here can fail for a user. Run this from the package's folder, after any change to a
# claim or its proof.
set -eu

package=$PWD
work=$(mktemp -d)
trap 'rm -rf "$work"' EXIT

# Takes a title, and a program's source as its input.
release() (
  echo "$1:"
  project=$(mktemp -d "$work/XXXXXX")/importer
  stet new "$project" tool empty > /dev/null
  cd "$project"
  cat > src/main.stet
  stet add "$package" trees/canontree > /dev/null
  stet prove --thorough --fresh
  stet release
)

# Takes a label's type, and a value of it.
release_with_label() {
  sed -e "s/^type Label = .*/type Label = $1/" -e "s/^  label: Label = .*/  label: Label = $2/" \
    importers/any_label.stet > "$work/program.stet"
  grep -qxF "type Label = $1" "$work/program.stet"
  release "importers/any_label.stet, with labels of type $1" < "$work/program.stet"
}

for program in importers/promises/*.stet importers/any_label.stet; do
  release "$program" < "$program"
done

release_with_label Int 8
release_with_label Text '"M3"'
release_with_label '(Text, Int)' '("M3", 8)'
