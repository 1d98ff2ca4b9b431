#!/bin/sh
# slow/importers.sh proves the programs in importers/promises/, but takes too long to run here. This
# checks that they leave out no public call or lemma.
set -eu

for name in $(sed -n -E 's/^pub (proof )?fn ([a-z_]+).*/\2/p' canontree.stet); do
  if ! grep -qF "canontree.$name(" importers/promises/*.stet; then
    echo "no program in importers/promises/ relies on $name" >&2
    exit 1
  fi
done
