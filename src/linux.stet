// The real file system. It stays on the top folder's mount, as `du -x` does.
import io
import system { FsError, OpenFile }
import tasks
import unix { Metadata, WatcherId }
import ./volume { FileFacts, FolderId, Inode, Space, Volume, WatchId }

// The system takes paths of about 4,096 bytes, so a deeper folder is opened in stages.
const max_stage_bytes = 4000

// Looking up any name shows whether a folder may be searched. This one needn't exist.
const probe_name = ".folder-sizes"

// Opening a file waits for any lease on it to be given up, which can take most of a minute.
const max_lease_wait = 10ms

// `mount` is none before Linux 5.8.
type Identity { id: FolderId, blocks: Int, device: Int, mount: Int? }

pub type LinuxVolume {
  path: Path,
  // Where a watcher's top has to stay. A path such as `.` would follow it anywhere.
  real_path: Text?,
  top: Identity,
  watcher: WatcherId?,
  entered: OpenFile? = none,
}

// With no watcher, every folder goes unwatched.
pub fn LinuxVolume.open(path: Path, watcher: WatcherId?) -> LinuxVolume {
  folder = io.Folder.open_to_read(path)
  top = identify(folder.handle) catch reason { fail io.error(path, reason) }
  real_path: Text? = if watcher is none { none } else { io.real_path(path) }
  LinuxVolume { path, real_path, top, watcher }
}

pub fn LinuxVolume.top_id(self) -> FolderId { @top.id }

pub LinuxVolume is Volume {
  fn enter(edit self, path: Str, folder: FolderId) -> Volume.enter {
    @try_to_enter(system.raw_name_bytes(path), folder) catch reason {
      // An open that meets a symbolic link on its way is denied.
      if reason is :missing | :not_folder | :denied { :elsewhere } else { :failed(reason) }
    }
  }

  fn list(self) -> Volume.list {
    match FileInfo.read_folder(@entered else panic("a folder is entered first")) {
      :ok(entries) => :ok(entries.map(entry => entry.text()))
      :failed(reason) => :failed(reason)
    }
  }

  fn look(self, name: Str) -> Volume.look {
    @try_to_look(system.raw_name_bytes(name)) catch reason {
      if reason is :missing | :not_folder { :nothing } else { :failed(reason) }
    }
  }

  fn born(self, name: Str, inode: Inode) -> Volume.born {
    file = (@entered else panic("a folder is entered first")).entry(system.raw_name_bytes(name))
    found = tasks.limit_waits(max_lease_wait, () => identify(open(file))) catch reason {
      return if reason is :missing { :elsewhere } else { :unknown }
    }

    if found.id.inode != inode { return :elsewhere }
    if found.id.born == 0 { :unknown } else { :at(found.id.born) }
  }

  // Nothing stays open between visits, so the disk can be unmounted.
  fn leave(edit self) { @entered = none }

  fn watch(self, path: Str) -> Volume.watch {
    watcher = @watcher else return :failed(:unsupported)
    full_path = if path.is_empty() {
      @path
    } else {
      @path.inside(path) else return :failed(:invalid)
    }

    match Watch.add(watcher, full_path) {
      :ok(id) => :ok(id)
      :failed(reason) => :failed(reason)
    }
  }

  // It fails if the folder has been removed, which ends the watch too.
  fn unwatch(self, id: WatchId) {
    if @watcher is some(watcher) { _ = Watch.remove(watcher, id) }
  }

  fn space(self) -> Space? {
    :ok(disk) = FileInfo.disk_space(@path) else return none
    if disk.total > 0 {
      Space { used: disk.total - disk.free, available: disk.available }
    } else {
      none
    }
  }
}

fn LinuxVolume.try_to_enter(edit self, path: [u8], wanted: FolderId) -> Volume.enter {
  var folder = open(:path(@path)), rest = path
  if path.is_empty() and @has_moved(folder) { return :elsewhere }
  while not rest.is_empty() {
    end = if rest.size <= max_stage_bytes {
      rest.size
    } else {
      rest[..max_stage_bytes].find_last('/') else fail FsError.invalid
    }

    stage = rest[..end]
    rest = rest[min(end + 1, rest.size)..]
    folder = open_below(folder, stage) catch :denied {
      found = stat(folder.below(stage))
      is_wanted = rest.is_empty() and found.kind == :folder and found.inode == wanted.inode
      return if is_wanted { :denied(found.blocks) } else { :elsewhere }
    }
  }

  found = identify(folder)
  if found.id != wanted or not @holds(found) { return :elsewhere }
  if FileInfo.stat(folder.entry(probe_name), false) is :failed(:denied) {
    return :denied(found.blocks)
  }

  @entered = folder
  :entered(found.blocks)
}

// True if the top has been removed, or it or a folder above it has been moved.
fn LinuxVolume.has_moved(self, top: OpenFile) -> Bool {
  wanted = @real_path else return false
  match FileInfo.real_path_of(top) {
    :ok(found) => found != wanted
    // With no /proc, only the path can be asked, which fails if the working folder has gone.
    :failed(:unsupported) => Disk.real_path(@path) != :ok(wanted)
    :failed(reason) => reason == :missing
  }
}

fn LinuxVolume.try_to_look(self, name: [u8]) -> Volume.look {
  parent = @entered else panic("a folder is entered first")
  Metadata { kind, device, inode, size, blocks, links, changed, .. } = stat(parent.entry(name))
  if device != @top.device { return :nothing }
  if kind != :folder {
    return :file(FileFacts {
      inode,
      length: size,
      blocks,
      links,
      is_regular: kind == :file,
      changed: changed.to_nanos() else Int.max_value(),
    })
  }

  folder = open_below(parent, name) catch :denied { return :folder(FolderId { inode }) }
  found = identify(folder)
  if @holds(found) { :folder(found.id) } else { :nothing }
}

// A bind mount is on the same device, but would show its folders a second time.
fn LinuxVolume.holds(self, folder: Identity) -> Bool {
  folder.device == @top.device and folder.mount == @top.mount
}

fn identify(folder: OpenFile) -> Identity {
  Metadata { inode, blocks, device, .. } = match FileInfo.stat_of(folder) {
    :ok(metadata) => metadata
    :failed(reason) => fail reason
  }

  match FileInfo.id_of(folder) {
    :ok(more) => Identity {
      id: FolderId { inode, born: more.created else 0 },
      blocks,
      device,
      mount: more.mount,
    }
    :unsupported => Identity { id: FolderId { inode }, blocks, device, mount: none }
    :failed(reason) => fail reason
  }
}

fn stat(at: system.At) -> Metadata {
  match FileInfo.stat(at, false) {
    :ok(metadata) => metadata
    :failed(reason) => fail reason
  }
}

// The final slash means that nothing but a folder is ever opened.
fn open_below(folder: OpenFile, path: [u8]) -> OpenFile { open(folder.below(concat([path, "/"]))) }

fn open(at: system.At) -> OpenFile {
  match Disk.open(at, :read, :default) {
    :ok(file) => take file
    :failed(reason) => fail reason
  }
}
