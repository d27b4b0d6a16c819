#!/bin/sh
# Releases and runs a program that imports the package and says `must not panic`. Its build has to
# prove the package's claims again, without the saved proofs, which can take over a minute.
# Run this from the package's folder.
set -eu

package=$PWD
work=$(mktemp -d)
trap 'rm -rf "$work"' EXIT

cd "$work"
stet new user tool empty > /dev/null
cd user
stet add "$package" local/splicelist > /dev/null
rm -f src/*.tests
cat > src/main.stet <<'END'
must not panic

import local/splicelist { Store }

fn main() {
  var jobs = Store<Text>.new()
  lane = jobs.new_list()
  wash = jobs.insert("wash", :back(lane))
  dry = jobs.insert("dry", :back(lane))
  jobs.splice(dry, dry, :before(wash))
  Console.print("{jobs.first(lane) == dry}")
}
END

stet release > release.txt 2>&1 || { cat release.txt; exit 1; }
test "$(out/main)" = true
