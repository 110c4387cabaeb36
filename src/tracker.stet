// Brings the tree into line with the disk, one visit to a folder at a time.
//
// An event only says where to look, and the sizes all come from looking. So it does no harm if
// events are repeated, or describe a state that has already passed.
//
// The work goes in rounds: `begin_round` with the events that have come, `work` for as long as the
// caller likes, and `end_round`. When the totals have settled is decided in settling.stet.
part settling

import system { FsError }
import unix { Change }
import ./agenda { Agenda, Job }
import ./doubts { Doubts }
import ./history { Step }
import ./places { Place }
import ./runaways { Runaways }
import ./tenancies { Mark }
import ./tree { Falls, Tree }
import ./volume { FileFacts, FolderId, Inode, Volume, WatchId }
import ./watches { Watches }

// A huge folder takes many visits, so that events are still read while it's scanned.
const max_looks_per_visit = 128

pub data TopIsGone {}

pub TopIsGone is Shown {
  fn text(self) -> LogLine {
    "the top folder has been moved, removed, locked or unmounted"
  }
}

// The events for one round. `is_all` is false if more were left waiting.
pub data Events { changes: List<Change> = [], is_all: Bool = true }

pub type Tracker {
  pub readonly tree: Tree,
  agenda: Agenda = Agenda.new(),
  watches: Watches = Watches.new(),
  // Folders whose new watch may yet turn out to be another's.
  unconfirmed: Set<FolderId> = Set(),
  // Folders that Linux has refused a watch, as when it has run out. The patrol polls them, and
  // every answer warns. A muted folder has no watch either, but is in `runaways` and not here.
  pub readonly polled: Set<FolderId> = Set(),
  doubts: Doubts = Doubts.new(),
  runaways: Runaways = Runaways.new(),
  // Folders that couldn't be read in full.
  pub readonly unreadable: Map<FolderId, FsError> = Map(),
  // The files that have been seen to change, since the first scan or `take_changed_files`.
  changed_files: Set<Inode> = Set(),
  settling: Settling = Settling {},
  // The totals include all that was reported before this round began. It's 0 during the first scan.
  pub readonly settled_round: Int = 0,
}

pub fn Tracker.new(top: FolderId) -> Tracker {
  var tracker = Tracker { tree: Tree.new(top) }
  tracker.agenda.list(top)
  tracker
}

// Measures the tree in one pass, with no events. Like du, it may miss what moves meanwhile.
pub fn scan_once(top: FolderId) -> Tracker {
  var tracker = Tracker.new(top)
  while tracker.work() {}
  tracker.forget(tracker.tree.release_all(tracker.tree.next_mark()))
  tracker
}

pub fn Tracker.advance_journal(edit self, now: Step) {
  require @has_scanned()

  @tree.advance_journal(now)
}

pub fn Tracker.mark_logged(edit self, place: Place, first: Step) {
  @tree.mark_logged(place.files, place.accounts, place.removal, first)
}

// Linux doesn't report a move of a folder above the top, or its removal while it's in use.
pub fn Tracker.check_top(self) {
  entry = Volume.enter("", @tree.top)
  Volume.leave()
  if entry is :elsewhere { fail TopIsGone {} }
}

// The totals are corrected in place, so they stay usable meanwhile.
pub fn Tracker.rescan(edit self) {
  for folder in @tree.all_folders() { @agenda.list(folder) }
}

// Returns true if events were lost, which starts a rescan.
pub fn Tracker.begin_round(edit self, events: Events) -> Bool {
  @open_round(events)
  @confirm_watches(events)
  @runaways.mute_floods(events.changes, edit @watches, edit @agenda)
  for change in events.changes {
    if @watches.by_id.get(change.id) is some(folder) { @note(folder, change) }
    if change.kind == :events_lost { @recover() }
  }

  if events.is_all { @doubts.end_reading() }
  events.changes.any(change => change.kind == :events_lost)
}

fn Tracker.recover(edit self) {
  for folder in @tree.all_folders() { @doubts.add_folder(folder) }
  @rescan()
}

// A watch is added by path, so it goes astray if a folder on that path is swapped out and back just
// then. It's checked again until the events that follow a check show no such move.
fn Tracker.confirm_watches(edit self, events: Events) {
  moved = Set.of(events.changes.filter_map(change => match change.kind {
    :watch_ended => @watches.by_id.get(change.id)
    :events_lost => some(@tree.top)
    else => none
  }))

  for folder in @unconfirmed.keys() {
    if not moved.is_empty() and @tree.is_within_any(folder, moved) { @agenda.check(folder) }
    if events.is_all and not @agenda.has_job(folder) { @unconfirmed.swap_remove(folder) }
  }
}

fn Tracker.note(edit self, folder: FolderId, change: Change) {
  if change.name.is_empty() {
    // It's about the folder itself, whose permissions may have changed.
    return if @unreadable.has(folder) { @agenda.list(folder) } else { @agenda.check(folder) }
  }

  name = system.decode_file_name(change.name)
  if change.kind == :moved_away and not change.is_folder { @doubts.add_name(folder, name) }

  // This doesn't wait for the visit, which never happens if the folder has been removed too.
  if change.kind == :removed and not change.is_folder and not @doubts.has(folder, name) {
    @tree.remove_file(folder, name)
  }

  @agenda.look_at(folder, name)
}

pub fn Tracker.recheck_file(edit self, inode: Inode) {
  if @tree.home(inode) is some(folder) { @agenda.look_at_file(folder, inode) }
}

pub fn Tracker.recheck_folder(edit self, folder: FolderId) {
  require @tree.has(folder)

  @agenda.list(folder)
}

pub fn Tracker.take_changed_files(edit self) -> Set<Inode> { replace(edit @changed_files, Set()) }

pub fn Tracker.take_falls(edit self) -> Falls { @tree.take_falls() }

// The folders in which a change would go unnoticed until the patrol came.
pub fn Tracker.blind_spots(self) -> List<FolderId> { @polled.keys() + @unreadable.keys() }

fn Tracker.forget(edit self, folders: [FolderId]) {
  for folder in folders {
    @agenda.cancel(folder)
    @watches.drop(folder)
    @unconfirmed.swap_remove(folder)
    @polled.swap_remove(folder)
    @doubts.end_visit(folder)
    @runaways.forget(folder)
    @unreadable.swap_remove(folder)
  }
}

// Makes one visit. Returns false if there was none to make.
pub fn Tracker.work(edit self) -> Bool {
  if @runaways.is_draining { return false }
  (folder, job) = @agenda.next() else return false
  if @tree.chain(folder) is some(chain) {
    @visit(folder, chain, job)
    Volume.leave()
    if not @agenda.has_job(folder) { @doubts.end_visit(folder) }
  } else {
    @agenda.park(folder, job)
  }

  true
}

fn Tracker.visit(edit self, folder: FolderId, chain: [FolderId], take job: Job) {
  match @enter_and_watch(folder, @tree.path(chain), edit job) {
    :entered(blocks) => {
      @tree.set_blocks(folder, blocks)
      if job.should_list { @list(folder, edit job) }
      if not job.files.is_empty() { @name_files(folder, edit job) }
      @look_at_some(folder, chain, edit job)
      if not job.names.is_empty() { @agenda.put_back(folder, job) }
    }
    :elsewhere => {
      if folder == @tree.top { fail TopIsGone {} }
      @recheck_path(chain)
      @agenda.put_back(folder, job)
    }
    :denied(blocks) => {
      // A fresh scan would find nothing inside. Without its watch, it's listed when it next opens.
      @tree.set_blocks(folder, blocks)
      for name in @tree.children(folder).keys() { @tree.clear(folder, name) }
      @watches.drop(folder)
      @unreadable[folder] = :denied
    }
    // The fault may pass, so what was last seen is the best guess.
    :failed(reason) => @unreadable[folder] = reason
  }
}

// If the folder's watch isn't the one that it had, events may have been missed, and the job has to
// list it. That also covers a new folder that has the identity of a removed one.
fn Tracker.enter_and_watch(edit self, folder: FolderId, path: Str, edit job: Job) -> Volume.enter {
  entry = Volume.enter(path, folder)
  if entry is not :entered(_) or @runaways.is_muted(folder) { return entry }
  watch: WatchId? = if Volume.watch(path) is :ok(id) { id } else { none }
  old_watch = @watches.by_folder.get(folder)
  if watch is not none and watch == old_watch { return entry }

  // A new watch, or a failure to add one, is only this folder's if the path still leads here.
  second_entry = Volume.enter(path, folder)
  if second_entry is :entered(_) {
    if watch != old_watch {
      job.should_list = true
      if not @tree.children(folder).is_empty() { @doubts.add_folder(folder) }
    }

    @set_watch(folder, watch)
  } else if watch is some(id) {
    @watches.discard(id)
  }

  second_entry
}

fn Tracker.set_watch(edit self, folder: FolderId, watch: WatchId?) {
  if watch is some(id) {
    @polled.swap_remove(folder)
    @unconfirmed.add(folder)
    if @watches.assign(folder, id) is some(other) { @agenda.list(other) }
  } else {
    @polled.add(folder)
    @watches.drop(folder)
  }
}

// Adds every name that the folder has now, or had, to the job.
fn Tracker.list(edit self, folder: FolderId, edit job: Job) {
  job.should_list = false
  @unreadable.swap_remove(folder)
  match Volume.list() {
    :ok(names) => job.names.extend(names)
    :failed(reason) => @unreadable[folder] = reason
  }

  for name, _ in @tree.children(folder) { job.names.add(name) }
}

fn Tracker.name_files(self, folder: FolderId, edit job: Job) {
  for name, node in @tree.children(folder) {
    if node is :file(inode) and job.files.has(inode) { job.names.add(name) }
  }

  job.files.clear()
}

fn Tracker.look_at_some(edit self, folder: FolderId, chain: [FolderId], edit job: Job) {
  for _ in 0..min(job.names.size, max_looks_per_visit) {
    name = copy job.names.key_at(job.names.size - 1)
    if not @look_at(folder, name) { return @recheck_path(chain) }
    job.names.swap_remove(name)
  }
}

// Returns false if it has to be tried again, once the folders above have been put right.
fn Tracker.look_at(edit self, folder: FolderId, name: Str) -> Bool {
  match Volume.look(name) {
    :file(found) => if @identify(folder, name, found) is some(facts) {
      has_changed = @tree.set_file(folder, name, facts)
      if has_changed and @has_scanned() { @changed_files.add(facts.inode) }
    } else {
      @tree.clear(folder, name)
    }
    :folder(child) => match @tree.set_folder(folder, name, child) {
      :added => @agenda.list(child)
      :already_there => @agenda.check(child)
      :moved => {
        @agenda.check(child)
        @agenda.unpark_all()
      }
      :refused => return false
    }
    :nothing => @tree.clear(folder, name)
    :failed(reason) => {
      if reason == :denied { @tree.clear(folder, name) }
      @unreadable[folder] = reason
    }
  }

  true
}

// Gives the file the number that the tree is to know it by. Returns none if it has lost the name.
//
// A known number under a new name is a move or a link, unless the file was created after the known
// one was last seen to change.
fn Tracker.identify(edit self, folder: FolderId, name: Str, found: FileFacts) -> FileFacts? {
  inode = @tree.inodes.latest(found.inode) else return @renumber(found)
  known = @tree.file(inode) else return FileFacts { ..found, inode }
  if found.is_regular != known.is_regular { return @renumber(found) }
  is_new_name = @tree.child(folder, name) != :file(inode)
  if is_new_name and found.is_regular and found.changed > known.changed {
    match Volume.born(name, found.inode) {
      :at(born) => if born > known.changed {
        // If the disk's clock has misled, the file's other names mustn't count a second time.
        if found.links > 1 { @tree.ask_to_recheck(inode) }
        return @renumber(found)
      }
      :unknown => {}
      :elsewhere => return none
    }
  }

  // The clock may have been put back since the file was created.
  FileFacts { ..found, inode, changed: max(found.changed, known.changed) }
}

fn Tracker.renumber(edit self, found: FileFacts) -> FileFacts {
  FileFacts { ..found, inode: @tree.renew_inode(found.inode) }
}

// Some folder on this path isn't where the tree has it.
fn Tracker.recheck_path(edit self, chain: [FolderId]) {
  for i in 1..chain.size { @agenda.look_at(chain[i - 1], @tree.name(chain[i])) }
}
