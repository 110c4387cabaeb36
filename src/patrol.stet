// Slow rechecks, for the changes that Linux doesn't report.
import ./tracker { Tracker }
import ./names { Node }
import ./volume { Inode }

// - `blind_spots` polls the folders that were refused a watch or can't be read, and covers the
//   files that can be written through a name outside the tree.
// - `recent_files` covers blocks that are allocated when a file is written back, which takes up to
//   35 seconds, and files that are being filled through a memory map.
// - `audit` covers everything, for whatever else.
//
// A pass begins no sooner than `period` after the one before it.
table Route    | period: Duration {
  blind_spots  | 5s
  recent_files | 40s
  audit        | 5s
}

// For the routes other than the audit. Their files are few, or are likely to be in the cache.
const quick_looks_per_second = 2000

type Sweep {
  route: Route,
  looks_per_second: Size,
  left: List<Node> = [],
  next_pass: Duration = 0s,
  // A large folder takes this below zero, and the sweep then rests until that's made up.
  credit: Int = 0,
}

pub type Patrol {
  sweeps: List<Sweep>,
  next_turn: Duration = 0s,
  next_review: Duration = 0s,
  last_turn_round: Int = 0,
  // These sit out one pass, so that they're a whole period old when they're looked at.
  resting_files: Set<Inode> = Set(),
}

pub fn Patrol.new(audit_looks_per_second: Size) -> Patrol {
  Patrol {
    sweeps: Route.all.map(route => Sweep {
      route,
      looks_per_second: if route is :audit {
        audit_looks_per_second
      } else {
        quick_looks_per_second
      },
    }),
  }
}

// Call this after each round.
pub fn Patrol.run(edit self, edit tracker: Tracker, uptime: Duration) {
  @recheck(edit tracker, uptime)
  if uptime < @next_review { return }
  @next_review = uptime + 1s
  tracker.review_muted()
}

// Gives the tracker a second's worth of rechecks, if it has nothing better to do.
fn Patrol.recheck(edit self, edit tracker: Tracker, uptime: Duration) {
  if uptime < @next_turn or tracker.has_work() or not tracker.has_scanned() { return }

  // On a slow disk a turn takes over a second, and the totals need a quiet round between two.
  if tracker.settled_round < @last_turn_round { return }
  @last_turn_round = tracker.round_number()
  @next_turn = uptime + 1s
  for edit sweep in @sweeps {
    if sweep.left.is_empty() and uptime >= sweep.next_pass {
      sweep.left = stops(sweep.route, edit tracker, edit @resting_files)
      sweep.next_pass = uptime + sweep.route.period
    }

    sweep.advance(edit tracker)
  }
}

fn stops(route: Route, edit tracker: Tracker, edit resting_files: Set<Inode>) -> List<Node> {
  match route {
    :blind_spots => tracker.blind_spots().map(id => Node.folder(id))
      + tracker.tree.files_linked_outside().map(inode => Node.file(inode))
    :recent_files =>
      replace(edit resting_files, tracker.take_changed_files()).map(inode => Node.file(inode))
    :audit => tracker.tree.all_folders().map(id => Node.folder(id))
  }
}

fn Sweep.advance(edit self, edit tracker: Tracker) {
  @credit = min(@credit, 0) + @looks_per_second
  while @credit > 0 {
    match @left.pop() else return {
      :file(inode) => if tracker.tree.home(inode) is not none {
        tracker.recheck_file(inode)
        @credit -= 1
      }
      :folder(id) => if tracker.tree.has(id) {
        tracker.recheck_folder(id)
        @credit -= 1 + tracker.tree.children(id).size
      }
    }
  }
}
