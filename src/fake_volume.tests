// A file system in memory that behaves as Linux does under inotify. It reuses inode numbers at
// once, drops events when its queue is full, and lets other users act between any two calls.
import random
import unix { Change, ChangeKind }
import ./usage { Usage }
import ./volume { FileFacts, FolderId, Inode, Space, Volume, WatchId }

pub const top = FolderId { inode: 1 }

// A folder on the same disk, whose paths begin with "..".
const outside = 2

pub data Item {
  is_folder: Bool = false,
  born: Int = 0,
  changed: Int = 0,
  length: Int = 0,
  entries: Map<Text, Inode> = Map(),
  is_locked: Bool = false,
}

// Half of each file is a hole, and a folder grows with its entries.
fn Item.blocks(self) -> Int {
  if @is_folder { 1 + @entries.size / 2 } else { @length / 1024 }
}

pub type Action =
  | make_folder(Text)
  | write(Text, length: Int)
  | write_unreported(Text, length: Int)
  | link(from: Text, to: Text)
  | move(from: Text, to: Text)
  | remove(Text)
  | set_locked(Text, Bool)

pub shared type FakeVolume {
  items: Map<Inode, Item> =
    Map.of_pairs([(1, Item { is_folder: true }), (2, Item { is_folder: true })]),
  entered: Inode? = none,
  pub clock: Int = 0,
  events: List<Change> = [],
  watches: Map<Inode, WatchId> = Map(),
  last_watch: WatchId = 0,
  pub size: Int = 1 << 40,
  pub max_events: Int = 1000,
  pub max_watches: Int = 1000,
  // If false, a new folder can't be told from a removed one that had its inode number.
  pub has_birth_times: Bool = true,
  // If false, nor can a new file that's found before the removal is reported.
  pub can_open_files: Bool = true,
  // If true, a number is used again as soon as it's free.
  pub reuses_inodes: Bool = true,
  // Even if it's false, the numbers that were free at the last `allow_reuse` are used again.
  reusable: Set<Inode> = Set(),
  last_inode: Inode = outside,
  // If true, a write is reported under all of a file's names. Linux reports only the one used.
  pub reports_every_name: Bool = false,
  // Each of these is done after that many more calls of the port.
  pub upcoming: Deque<(Int, Action)> = Deque(),
  // These files are written faster than their events can be read, though they stay the same size.
  pub runaway: List<Text> = [],
  // They've overflowed the queue, and no other event gets through until it has been read without
  // them.
  pub is_swamped: Bool = false,
  pub readonly looks: Int = 0,
}

pub fn FakeVolume.new() -> FakeVolume { FakeVolume {} }

pub FakeVolume is Volume {
  fn enter(edit self, path: Str, folder: FolderId) -> Volume.enter {
    @let_others_act()
    inode = @find(path, heeds_locks: true) else return :elsewhere
    item = @items[inode]
    if item.is_locked and inode == folder.inode { return :denied(item.blocks()) }
    if not item.is_folder or @id(inode) != folder { return :elsewhere }
    @entered = inode
    :entered(item.blocks())
  }

  fn list(edit self) -> Volume.list {
    @let_others_act()
    :ok(@items[@entered else panic("no folder is open")].entries.keys())
  }

  fn look(edit self, name: Str) -> Volume.look {
    @let_others_act()
    @looks += 1
    folder = @items[@entered else panic("no folder is open")]
    if folder.is_locked { return :failed(:denied) }
    inode = folder.entries.get(name) else return :nothing
    if @items[inode].is_folder { :folder(@id(inode)) } else { :file(@facts(inode)) }
  }

  fn born(edit self, name: Str, inode: Inode) -> Volume.born {
    @let_others_act()
    folder = @items[@entered else panic("no folder is open")]
    if folder.entries.get(name) != inode { return :elsewhere }
    if @has_birth_times and @can_open_files { :at(@items[inode].born) } else { :unknown }
  }

  fn leave(edit self) {
    if @entered.take() is some(inode) { @free_if_unused(inode) }
  }

  fn watch(edit self, path: Str) -> Volume.watch {
    @let_others_act()
    inode = @find(path, heeds_locks: true) else return :failed(:missing)
    if @items[inode].is_locked { return :failed(:denied) }
    if not @watches.has(inode) {
      if @watches.size >= @max_watches { return :failed(:full) }
      @last_watch += 1
      @watches[inode] = @last_watch
    }

    :ok(@watches[inode])
  }

  fn unwatch(edit self, id: WatchId) { @watches.retain((_, watch) => watch != id) }

  fn space(self) -> Space? {
    used = @items.values().sum(item => item.blocks() * 512)
    Space { used, available: @size - used }
  }
}

pub fn FakeVolume.take_events(edit self) -> List<Change> {
  @let_others_act()
  @flood()
  events = replace(edit @events, [])
  was_swamped = replace(edit @is_swamped, not @flooded_places().is_empty())
  if was_swamped { [Change { id: -1, kind: :events_lost }] } else { events }
}

fn FakeVolume.flooded_places(self) -> List<(Inode, Text)> {
  @runaway.filter_map(path => @place(path)).filter(((folder, _)) => @watches.has(folder))
}

fn FakeVolume.flood(edit self) {
  places = @flooded_places()
  while not places.is_empty() and not @is_swamped and @events.size <= @max_events {
    for (folder, name) in places {
      for kind in [ChangeKind.written, :closed_after_write] { @report(folder, kind, name, false) }
    }
  }
}

pub fn FakeVolume.watch_count(self) -> Int { @watches.size }

// Call this when the watcher has caught up, so that nothing new can pass for something old.
pub fn FakeVolume.allow_reuse(edit self) {
  for inode in 1..=@last_inode {
    if not @items.has(inode) { @reusable.add(inode) }
  }
}

// Does nothing if Linux would refuse. Locks only keep the watcher out.
pub fn FakeVolume.act(edit self, action: Action) {
  _ = match action {
    :make_folder(path) => @create(path, is_folder: true)
    :write(path, length) => @write(path, length)
    :write_unreported(path, length) => @set_length(path, length)
    :link(from, to) => @link(from, to)
    :move(from, to) => @move(from, to)
    :remove(path) => @remove(path)
    :set_locked(path, is_locked) => @set_locked(path, is_locked)
  }
}

// What a fresh scan finds in each folder, by its path. It's written from the spec alone.
pub fn FakeVolume.fresh_scan(self) -> Map<Text, Usage> {
  var totals = Map<Text, Usage>()
  for path in @folder_paths() {
    var total = Usage {}
    for inode in @reachable(@find(path) else panic("it was just listed")) {
      item = @items[inode]
      total.apparent += item.length
      if item.is_folder {
        total.in_folders += item.blocks() * 512
      } else {
        total.in_files += item.blocks() * 512
        total.files += 1
      }
    }

    totals[path] = total
  }

  totals
}

// What it would find if these folders had never been there. No other folder's own blocks change.
pub fn FakeVolume.fresh_scan_without(self, skipped: [Text]) -> Map<Text, Usage> {
  var totals = Map<Text, Usage>()
  shown = @folder_paths().filter(path => not skipped.any(outer => is_within(path, outer)))
  for outer in shown {
    var total = Usage {}, inodes = Set<Inode>()
    for path in shown.filter(inner => is_within(inner, outer)) {
      folder = @items[@find(path) else panic("it was just listed")]
      total.in_folders += folder.blocks() * 512
      for _, inode in folder.entries {
        if folder.is_locked or @items[inode].is_folder or not inodes.add(inode) { continue }
        total = total.plus(@facts(inode).usage())
      }
    }

    totals[outer] = total
  }

  totals
}

pub fn is_within(path: Str, folder: Str) -> Bool {
  folder == "" or "{path}/".starts_with("{folder}/")
}

// A file, and the path of the folder that has it.
pub data Found { folder: Text, facts: FileFacts }

pub fn FakeVolume.files(self) -> List<Found> {
  var found = List<Found>()
  for folder in @folder_paths() {
    for _, inode in @items[@find(folder) else panic("it was just listed")].entries {
      if not @items[inode].is_folder { found.push(Found { folder, facts: @facts(inode) }) }
    }
  }

  found
}

fn FakeVolume.facts(self, inode: Inode) -> FileFacts {
  item = @items[inode]
  FileFacts {
    inode,
    length: item.length,
    blocks: item.blocks(),
    links: @links(inode),
    changed: item.changed,
  }
}

// The paths of this folder and of those below it that the watcher could find.
pub fn FakeVolume.folder_paths(self, path: Str = "") -> List<Text> {
  var paths: List<Text> = [path]
  folder = @items[@find(path) else return []]
  for name, inode in folder.entries {
    if folder.is_locked or not @items[inode].is_folder { continue }
    paths.append(@folder_paths(if path == "" { name } else { "{path}/{name}" }))
  }

  paths
}

fn FakeVolume.reachable(self, inode: Inode, heeds_locks: Bool = true) -> Set<Inode> {
  var found = Set.of([inode])
  if heeds_locks and @items[inode].is_locked { return found }
  for _, child in @items[inode].entries { found.add_all(@reachable(child, heeds_locks)) }
  found
}

fn FakeVolume.let_others_act(edit self) {
  while @upcoming.first() is some((0, action)) {
    @act(action)
    @upcoming.pop_front()
  }

  if edit @upcoming.first() is some(next) { next.0 -= 1 }
}

// The time of birth can't be read from a folder that can't be opened.
fn FakeVolume.id(self, inode: Inode) -> FolderId {
  FolderId { inode, born: if @items[inode].is_locked { 0 } else { @items[inode].born } }
}

fn FakeVolume.links(self, inode: Inode) -> Int {
  @items.values().sum(item => item.entries.count((_, entry) => entry == inode))
}

fn FakeVolume.find(self, path: Str, heeds_locks: Bool = false) -> Inode? {
  if path == "" { return top.inode }
  if path == ".." { return outside }
  (parent, name) = try @place(path, heeds_locks)
  if heeds_locks and @items[parent].is_locked { return none }
  @items[parent].entries.get(name)
}

// The folder that a path's last name is in, and that name.
fn FakeVolume.place(self, path: Str, heeds_locks: Bool = false) -> (Inode, Text)? {
  (above, some(name)) = path.cut_last('/') else return (top.inode, path)
  parent = try @find(above, heeds_locks)
  if @items[parent].is_folder { (parent, name) } else { none }
}

fn FakeVolume.report(edit self, folder: Inode, kind: ChangeKind, name: Str, is_folder: Bool) {
  id = @watches.get(folder) else return
  if @events.size < @max_events {
    @events.push(Change { id, kind, is_folder, name: name.bytes })
  } else if @events.size == @max_events {
    @events.push(Change { id: -1, kind: :events_lost })
  }
}

fn FakeVolume.attach(edit self, parent: Inode, name: Str, inode: Inode, kind: ChangeKind) -> Inode {
  @touch(inode)
  replaced = @items[parent].entries.put(name, inode)
  @report(parent, kind, name, @items[inode].is_folder)
  if replaced is some(gone) { @free_if_unused(gone) }
  inode
}

fn FakeVolume.touch(edit self, inode: Inode) {
  @clock += 1
  @items[inode].changed = @clock
}

fn FakeVolume.free_if_unused(edit self, inode: Inode) {
  if inode <= outside or @entered == inode or @links(inode) > 0 { return }
  @report(inode, :watch_ended, "", false)
  @watches.swap_remove(inode)
  @items.swap_remove(inode)
}

fn FakeVolume.create(edit self, path: Str, is_folder: Bool) -> Inode? {
  (parent, name) = try @place(path)
  if @find(path) is not none { return none }
  var inode = if @reuses_inodes { 1 } else { @reusable.keys().min() else (@last_inode + 1) }
  while @items.has(inode) { inode += 1 }
  @reusable.swap_remove(inode)
  @last_inode = max(@last_inode, inode)
  @items[inode] = Item { is_folder, born: if @has_birth_times { @clock + 1 } else { 0 } }
  @attach(parent, name, inode, :created)
}

fn FakeVolume.set_length(edit self, path: Str, length: Int) -> Inode? {
  inode = try (@find(path) else @create(path, is_folder: false))
  if @items[inode].is_folder { return none }
  @items[inode].length = length
  @touch(inode)
  inode
}

fn FakeVolume.write(edit self, path: Str, length: Int) -> Inode? {
  inode = try @set_length(path, length)
  used = try @place(path)
  for folder, item in copy @items {
    for name, entry in item.entries {
      if entry == inode and (@reports_every_name or (folder, name) == used) {
        @report(folder, :written, name, false)
      }
    }
  }

  inode
}

fn FakeVolume.link(edit self, from: Str, to: Str) -> Inode? {
  inode = try @find(from)
  (parent, name) = try @place(to)
  if @items[inode].is_folder or @find(to) is not none { return none }
  @attach(parent, name, inode, :created)
}

fn FakeVolume.move(edit self, from: Str, to: Str) -> Inode? {
  inode = try @find(from)
  (old_parent, old_name) = try @place(from)
  (parent, name) = try @place(to)
  is_folder = @items[inode].is_folder
  if @reachable(inode, heeds_locks: false).has(parent) { return none }
  if @find(to) is some(target) {
    if target == inode or @items[target].is_folder != is_folder { return none }
    if not @items[target].entries.is_empty() { return none }
  }

  @items[old_parent].entries.swap_remove(old_name)
  @report(old_parent, :moved_away, old_name, is_folder)
  _ = @attach(parent, name, inode, :moved_here)
  @report(inode, :watch_ended, "", false)
  inode
}

// Removes what's inside too, as rm -r does.
fn FakeVolume.remove(edit self, path: Str) -> Inode? {
  inode = try @find(path)
  (parent, name) = try @place(path)
  for inner in @items[inode].entries.keys() { _ = @remove("{path}/{inner}") }
  @items[parent].entries.swap_remove(name)
  @report(parent, :removed, name, @items[inode].is_folder)
  @free_if_unused(inode)
  inode
}

fn FakeVolume.set_locked(edit self, path: Str, is_locked: Bool) -> Inode? {
  inode = try @find(path)
  (parent, name) = try @place(path)
  if not @items[inode].is_folder { return none }
  @items[inode].is_locked = is_locked
  @report(parent, :metadata_changed, name, true)
  @report(inode, :metadata_changed, "", true)
  inode
}

test "the fake scans as du does, and reports changes to watched folders"
    with Volume = FakeVolume.new() {
  Volume.act(:make_folder("a"))
  expect Volume.watch("a") == :ok(1)
  Volume.act(:write("a/f", 2048))
  Volume.act(:link("a/f", "g"))
  expect Volume.take_events().map(event => event.kind) == [:created, :written]
  expect Volume.fresh_scan()[""]
    == Usage { apparent: 2048, in_files: 1024, in_folders: 1536, files: 1 }
}

// A path in some folder that exists. There are few names, so it's often taken.
pub fn random_path(edit rng: random.Rng, folders: [Text]) -> Text {
  folder = folders[rng.below(folders.size)]
  name = ["a", "b", "c"][rng.below(3)]
  if folder == "" { name } else { "{folder}/{name}" }
}

pub fn FakeVolume.random_action(self, edit rng: random.Rng) -> Action {
  folders = @folder_paths() + @folder_paths("..")
  path = random_path(edit rng, folders)
  match rng.below(16) {
    0..=3 => :make_folder(path)
    4..=7 => :write(path, rng.below(100_000))
    8..=9 => :link(path, random_path(edit rng, folders))
    10..=13 => :move(path, random_path(edit rng, folders))
    14 => :remove(path)
    else => :set_locked(path, rng.below(2) == 0)
  }
}
