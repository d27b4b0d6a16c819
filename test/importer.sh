#!/bin/sh
# Releases and runs the README's examples in a project of its own, as a user would. That mustn't
# involve proving the package's claims again.
set -eu

package=$PWD
work=$(mktemp -d)
trap 'rm -rf "$work"' EXIT

cd "$work"
stet new user tool empty > /dev/null
cd user
stet add "$package" local/splicelist > /dev/null
rm -f src/*.tests

for example in 1 2 3; do
  awk -v wanted="$example" '
    /^```/ { inside = ($0 == "```stet" && ++seen == wanted); next }
    inside
  ' "$package/README.md" > src/main.stet
  stet release > release.txt 2>&1 || { cat release.txt; exit 1; }

  if grep -E '^Proved +[0-9]+ claim' release.txt; then
    echo "a user's release had to prove some of the package's claims"
    exit 1
  fi

  out/main >> printed.txt
done

diff - printed.txt <<END
true
a range can't be moved next to one of its own items
fold
shop
wash
dry
shop
A
B
C
B
C
C
0 left
A is done
B is done
C is done
END
