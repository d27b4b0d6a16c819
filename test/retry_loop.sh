#!/bin/sh
# Tests the README's retry loop, just as it's written there, with jobs that arrive while it runs.
set -eu

. test/support/user_project.sh
enter_user_project
use_example "Retrying jobs"

cat > src/main.tests <<'EOF'
fn job(name: Str) -> Job { Job { name, failures_left: 0 } }

test "an urgent job that's put at the front of the lane is worked" {
  var jobs = Store<Job>.new(), worked = List<Text>()
  (lane, done) = (jobs.new_list(), jobs.new_list())
  for name in ["A", "B", "C"] { _ = jobs.insert(job(name), :back(lane)) }

  finish_jobs(edit jobs, lane, done, (store, item) => {
    name = copy (store.get(item) else panic("it's gone")).name
    if name == "B" { _ = store.insert(job("U"), :front(lane)) }
    worked.push(name)
    true
  })

  expect worked[..2] == ["A", "B"] and worked.sorted() == ["A", "B", "C", "U"]
  expect jobs.size(lane) == 0 and jobs.size(done) == 4
}

type Arrival = front | back | before_this_job | after_this_job

// What happens while one job is worked. Once these run out, every job succeeds.
data Turn { arrivals: List<Arrival>, is_failure: Bool }

test "the loop ends with its lane empty, and with every job done once" (size: u8, turns: List<Turn>) {
  var jobs = Store<Job>.new(), finished = List<ItemId<Job>>(), attempts = 0
  (lane, done) = (jobs.new_list(), jobs.new_list())
  var added = List.filled_by(size % 5, _ => jobs.insert(job("old"), :back(lane)))

  finish_jobs(edit jobs, lane, done, (store, item) => {
    turn = turns.get(attempts) else Turn { arrivals: [], is_failure: false }
    attempts += 1
    for arrival in turn.arrivals {
      added.push(store.insert(job("new"), match arrival {
        :front => :front(lane)
        :back => :back(lane)
        :before_this_job => :before(item)
        :after_this_job => :after(item)
      }))
    }

    if not turn.is_failure { finished.push(item) }
    not turn.is_failure
  })

  expect jobs.size(lane) == 0 and jobs.items(done).list() == finished
  expect finished.size == added.size and added.all(item => finished.has(item))
}
EOF

stet test
