#!/bin/sh
# slow/promises.sh tries the package's promises from importing programs, but takes too long to run
# here. This checks that it leaves out no public call or lemma.
set -eu

for name in $(sed -n -E 's/^pub (proof )?fn ([a-z_]+).*/\2/p' canontree.stet); do
  if ! grep -qF "canontree.$name(" slow/promises.sh; then
    echo "no program in slow/promises.sh relies on $name" >&2
    exit 1
  fi
done
