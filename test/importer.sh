#!/bin/sh
# Releases and runs the README's examples in a project of its own, as a user would. That mustn't
# involve proving the package's claims again.
set -eu

. test/support/user_project.sh
enter_user_project

for heading in "A first program" "Lane cursors" "Retrying jobs"; do
  use_example "$heading"
  release

  if grep -E '^Proved +[0-9]+ claim' release.txt; then
    echo "a user's release had to prove some of the package's claims"
    exit 1
  fi

  out/main >> printed.txt
done

diff - printed.txt <<END
true
a range can't be moved next to one of its own items
fold
shop
wash
dry
shop
A
B
C
B
C
C
0 left
A is done
B is done
C is done
END
