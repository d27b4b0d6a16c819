#!/bin/sh
# Tests the README's retry loop, just as it's written there, with jobs that arrive while it runs.
set -eu

package=$PWD
work=$(mktemp -d)
trap 'rm -rf "$work"' EXIT

cd "$work"
stet new user tool empty > /dev/null
cd user
stet add "$package" local/splicelist > /dev/null

awk '
  /^### Retrying jobs/ { found = 1 }
  found && /^```/ { if (inside) exit; inside = 1; next }
  inside
' "$package/README.md" > src/main.stet

cat > src/main.tests <<'EOF'
fn job(name: Str) -> Job { Job { name, failures_left: 0 } }

test "an urgent job that's put at the front of the lane is worked" {
  var jobs = Store<Job>.new(), worked = List<Text>()
  (lane, done) = (jobs.new_list(), jobs.new_list())
  for name in ["A", "B", "C"] { _ = jobs.insert(job(name), :back(lane)) }

  finish_jobs(edit jobs, lane, done, (store, item) => {
    name = copy (store.get(item) else panic("it's gone")).name
    if name == "B" { _ = store.insert(job("U"), :front(lane)) }
    worked.push(name)
    true
  })

  expect worked[..2] == ["A", "B"] and worked.sorted() == ["A", "B", "C", "U"]
  expect jobs.size(lane) == 0 and jobs.size(done) == 4
}
EOF

stet test
