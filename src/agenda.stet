// The folders that have to be visited, and what to look at in each. Asking twice for the same thing
// costs one look, so a file that's written a million times doesn't make a million jobs.
import ./volume { FolderId, Inode }

// What to do in one folder, besides checking the folder itself. `files` are to be looked at under
// whatever names they have there.
pub data Job { should_list: Bool = false, names: Set<Text> = Set(), files: Set<Inode> = Set() }

// Changes come before scanning, so totals stay current during a rescan. Scanning still gets one
// turn in this many, so that it ends on a disk that's never quiet.
const turns_per_scan = 8

type Queue { order: Deque<FolderId> = Deque(), members: Set<FolderId> = Set() }

fn Queue.add(edit self, folder: FolderId) {
  if @members.add(folder) { @order.push_back(folder) }
}

fn Queue.pop(edit self) -> FolderId? {
  folder = try @order.pop_front()
  @members.swap_remove(folder)
  folder
}

pub type Agenda {
  jobs: Map<FolderId, Job> = Map(),
  changed: Queue = Queue {},
  to_scan: Queue = Queue {},
  // Their jobs are kept, but can't be done until a stray turns up.
  parked: Set<FolderId> = Set(),
  turn: Int = 0,
}

pub fn Agenda.new() -> Agenda { Agenda {} }

// Parked jobs don't count.
pub fn Agenda.is_empty(self) -> Bool { @changed.order.is_empty() and @to_scan.order.is_empty() }

pub fn Agenda.has_job(self, folder: FolderId) -> Bool { @jobs.has(folder) }

pub fn Agenda.look_at(edit self, folder: FolderId, name: Str) {
  @jobs.get_or_insert(folder, Job {}).names.add(name)
  @changed.add(folder)
}

pub fn Agenda.look_at_file(edit self, folder: FolderId, inode: Inode) {
  @jobs.get_or_insert(folder, Job {}).files.add(inode)
  @changed.add(folder)
}

// Asks for a visit that only checks the folder itself.
pub fn Agenda.check(edit self, folder: FolderId) {
  _ = @jobs.get_or_insert(folder, Job {})
  @to_scan.add(folder)
}

pub fn Agenda.list(edit self, folder: FolderId) {
  @jobs.get_or_insert(folder, Job {}).should_list = true
  @to_scan.add(folder)
}

// Hands out the next job. If it isn't finished, give it to `put_back` or `park` before anything
// more is asked of that folder.
pub fn Agenda.next(edit self) -> (FolderId, Job)? {
  @turn = (@turn + 1) % turns_per_scan
  loop {
    folder = try if @turn == 0 {
      @to_scan.pop() else @changed.pop()
    } else {
      @changed.pop() else @to_scan.pop()
    }

    // There's no job if it was canceled, or was done from the other queue.
    if take @jobs.swap_remove(folder) is some(job) { return (folder, job) }
  }
}

pub fn Agenda.put_back(edit self, folder: FolderId, take job: Job) {
  require not @jobs.has(folder)

  @jobs[folder] = job
  @changed.add(folder)
}

pub fn Agenda.park(edit self, folder: FolderId, take job: Job) {
  require not @jobs.has(folder)

  @jobs[folder] = job
  @parked.add(folder)
}

pub fn Agenda.unpark_all(edit self) {
  for folder in replace(edit @parked, Set()) { @to_scan.add(folder) }
}

pub fn Agenda.cancel(edit self, folder: FolderId) {
  @jobs.swap_remove(folder)
  @parked.swap_remove(folder)
}
