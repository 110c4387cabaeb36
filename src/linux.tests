import file_details
import system { FakeDisk }
import ./tracker { Events, Tracker, scan_once }

with Fs, Disk, FileInfo, FileControl = FakeDisk.new(), Watch = unix.Off {}

fn scan(path: Path) -> Tracker {
  var disk = LinuxVolume.open(path, none)
  top = disk.top_id()
  with Volume = edit disk { scan_once(top) }
}

fn Tracker.length(self, path: Str) -> i128? { @tree.total(try @tree.find(path)).apparent }

test "hard links count once, and symbolic links aren't followed" {
  Fs.files["work/a/f"] = List.filled(100, 0)
  Fs.files["other/g"] = List.filled(5000, 0)
  file_details.make_hard_link("work/a/f", "work/f")
  file_details.make_symlink("../other", "work/link")
  tracker = scan("work")
  expect tracker.length("a") == 100 and tracker.length("") == 100 + "../other".size
}

test "a folder that can't be listed or searched counts as empty, and is noted" {
  Fs.files["work/open/f"] = List.filled(100, 0)
  Fs.files["work/shut/inner/f"] = List.filled(5000, 0)
  file_details.chmod("work/shut", each(0o000, 0o100, 0o400))
  tracker = scan("work")
  expect tracker.length("") == 100 and tracker.length("shut") == 0
  expect tracker.unreadable.values() == [:denied]
}

test "another mount isn't entered" {
  Fs.files["/tmp/f"] = List.filled(100, 0)
  tracker = scan("/")
  expect tracker.tree.find("here") is not none and tracker.tree.find("tmp") is none
}

test "the top has to be a folder" {
  Fs.files["file"] = []
  expect LinuxVolume.open("file", none) fails io.Error { reason: :not_folder, .. }
}

// Makes the folders with these inode numbers look like bind mounts, which are on the same device.
type BindMounts { inodes: List<Int> }

BindMounts is FileInfo {
  fn id_of(self, folder: OpenFile) -> FileInfo.id_of {
    :ok(metadata) = FileInfo.stat_of(folder) else panic("it's open")
    :ok(unix.FileIdentity { mount: if @inodes.has(metadata.inode) { 2 } else { 1 }, created: 7 })
  }

  forward stat,
    stat_of,
    open_parent,
    read_folder,
    read_names,
    read_link_in,
    disk_space,
    get_attribute,
    read_attributes,
    check_access,
    has_writer_in,
    real_path_of,
    take_cause,
    forget_causes,
    are_new_files_private
}

fn inode_of(path: Path) -> Int { stat(:path(path)).inode }

fn scan_with_bind_mounts(path: Path, take inodes: List<Int>) -> Tracker {
  with FileInfo = BindMounts { inodes } { scan(path) }
}

test "a bind mount isn't entered, at any depth" {
  Fs.files["work/a/f"] = List.filled(100, 0)
  Fs.files["work/a/bound/f"] = List.filled(5000, 0)
  Fs.files["work/bound/inner/f"] = List.filled(70_000, 0)
  expect scan_with_bind_mounts("work", []).length("") == 75_100

  tracker = scan_with_bind_mounts("work", [inode_of("work/a/bound"), inode_of("work/bound")])
  expect tracker.length("") == 100 and tracker.length("a") == 100
  expect tracker.tree.all_folders().size == 2 and tracker.unreadable.is_empty()
}

// It then has the identity that's wanted, and only its mount gives it away.
test "a known folder is given up once it has been bound over itself" {
  Fs.files["work/f"] = List.filled(100, 0)
  Fs.files["work/a/f"] = List.filled(5000, 0)
  var disk = with FileInfo = BindMounts { inodes: [] } { LinuxVolume.open("work", none) }
  top = disk.top_id()
  var tracker = with FileInfo = BindMounts { inodes: [] }, Volume = edit disk { scan_once(top) }
  tracker.recheck_folder(tracker.tree.find("a") else panic("it was scanned"))
  with FileInfo = BindMounts { inodes: [inode_of("work/a")] }, Volume = edit disk {
    while not tracker.has_scanned() {
      expect tracker.round_number() < 10
      _ = tracker.begin_round(Events {})
      while tracker.work() {}
      tracker.end_round()
    }
  }

  expect tracker.length("") == 100 and tracker.length("a") is none
}

test "a top that's itself a bind mount is measured" {
  Fs.files["work/a/f"] = List.filled(100, 0)
  expect scan_with_bind_mounts("work", [inode_of("work"), inode_of("work/a")]).length("a") == 100
}
