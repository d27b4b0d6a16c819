#!/bin/sh
# Releases and runs a program that makes every call of the package, under `must not panic` and `must
# terminate`. Its build has to prove the package's claims again, without the saved proofs, which can
# take over a minute. Run this from the package's folder.
set -eu

. test/support/user_project.sh
enter_user_project

cat > src/main.stet <<'END'
must not panic
must terminate

import local/splicelist { Store }

data Job { name: Text, cost: u8 }

fn main() {
  var jobs = Store<Job>.new()
  lane = jobs.new_list()
  wash = jobs.insert(Job { name: "wash", cost: 3 }, :back(lane))
  dry = jobs.insert(Job { name: "dry", cost: 2 }, :after(wash))
  fold = jobs.insert(Job { name: "fold", cost: 1 }, :after(dry))
  if edit jobs.get(dry) is some(job) { job.cost = 4 }

  stayer = jobs.open_lane_cursor(lane)
  jobs.splice(dry, fold, :front(lane))
  rest = jobs.split(:after(dry))
  jobs.join(lane, rest)
  _ = jobs.remove_list(rest)
  jobs.sort(lane, (a, b) => a.cost < b.cost)

  worker = jobs.open_cursor(lane)
  jobs.seek(worker, wash)
  jobs.turn(worker)
  _ = jobs.remove(wash)
  jobs.trim()
  answers = [
    jobs.step(worker) == fold and jobs.current(worker) == fold,
    jobs.direction(worker) == :backward and jobs.close_cursor(worker),
    jobs.up_next(stayer) == fold and jobs.list_of_cursor(stayer) == lane,
    jobs.first(lane) == fold and jobs.last(lane) == dry and jobs.size(lane) == 2,
    jobs.next(fold) == dry and jobs.previous(dry) == fold and jobs.list_of(dry) == lane,
    jobs.all_lists() == [lane] and not jobs.has_list(rest) and not jobs.has(wash),
    jobs.items(lane).first() == fold,
    jobs.values(lane).first()?.cost == 1,
  ]

  Console.print("{answers.all(is_right => is_right)}")
}
END

release
test "$(out/main)" = true
