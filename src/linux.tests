import file_details
import system { FakeDisk }
import ./tracker { Tracker, scan_once }

with Fs, Disk, FileInfo, FileControl = FakeDisk.new(), Watch = unix.Off {}

fn scan(path: Path) -> Tracker {
  var disk = LinuxVolume.open(path, none)
  top = disk.top_id()
  with Volume = edit disk { scan_once(top) }
}

fn Tracker.length(self, path: Str) -> i128? { @tree.total(try @tree.find(path)).apparent }

test "hard links count once, and symbolic links aren't followed" {
  Fs.files["work/a/f"] = List.filled(100, 0)
  Fs.files["other/g"] = List.filled(5000, 0)
  file_details.make_hard_link("work/a/f", "work/f")
  file_details.make_symlink("../other", "work/link")
  tracker = scan("work")
  expect tracker.length("a") == 100 and tracker.length("") == 100 + "../other".size
}

test "a folder that can't be listed or searched counts as empty, and is noted" {
  Fs.files["work/open/f"] = List.filled(100, 0)
  Fs.files["work/shut/inner/f"] = List.filled(5000, 0)
  file_details.chmod("work/shut", each(0o000, 0o100, 0o400))
  tracker = scan("work")
  expect tracker.length("") == 100 and tracker.length("shut") == 0
  expect tracker.unreadable.values() == [:denied]
}

test "another mount isn't entered" {
  Fs.files["/tmp/f"] = List.filled(100, 0)
  tracker = scan("/")
  expect tracker.tree.find("here") is not none and tracker.tree.find("tmp") is none
}

test "the top has to be a folder" {
  Fs.files["file"] = []
  expect LinuxVolume.open("file", none) fails io.Error { reason: :not_folder, .. }
}
