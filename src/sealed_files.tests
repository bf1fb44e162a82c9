import file_details
import system { FakeDisk }

with Fs, Disk, FileInfo, FileControl = FakeDisk.new()

const contents: List<u8> = [1, 2, 3]

// Returns a folder with one report, whose key is "b1", and that file's path.
fn one_saved() -> (SealedFiles, Text) {
  files = open("night", "ours")
  files.save(:report, "b1", contents)
  (files, "night/{files.name_of(:report, "b1")}")
}

test "any key and contents are read back, from one file in the folder" (
  key: List<u8>,
  saved: List<u8>,
) {
  open("deep/night", "ours").save(:report, key, saved)
  files = open("deep/night", "ours")
  expect files.load(:report, key) == saved and files.load_all(:report) == [saved]
  expect files.load(:report, key + [0]) is none and files.load_all(:slowdowns).is_empty()
  expect Fs.files.keys() is [path] and path.starts_with("deep/night/report-")
}

test "a file that's cut short, altered or made longer counts as missing" {
  (files, path) = one_saved()
  whole = copy Fs.files[path]
  at = each(0..contents.size + seal_size)
  var altered = copy whole
  altered[at] ^= 1
  Fs.files[path] = each(copy whole[..at], altered, whole + [0])
  expect files.load(:report, "b1") is none and files.load_all(:report).is_empty()

  files.save(:report, "b1", contents)
  expect files.load(:report, "b1") == contents
}

test "a sound file doesn't pass for another key's or another owner's" {
  (ours, path) = one_saved()
  theirs = open("night", "theirs")
  expect theirs.load(:report, "b1") is none and theirs.load_all(:report).is_empty()

  for name in [ours.name_of(:report, "b2"), theirs.name_of(:report, "b1")] {
    Fs.files["night/{name}"] = copy Fs.files[path]
  }

  expect ours.load(:report, "b2") is none and theirs.load(:report, "b1") is none
}

test "whatever has taken a file's place is replaced, and no link is followed" {
  files = open("night", "ours")
  Fs.files["outside"] = [9]
  name = files.name_of(:report, "b1")
  match each(0..3) {
    0 => file_details.make_symlink("../outside", "night/{name}")
    1 => Fs.files["night/{name}/inner"] = []
    else => files.folder.save(name, "read-only", mode: 0o400)
  }

  expect files.load(:report, "b1") is none
  files.save(:report, "b1", contents)
  expect files.load(:report, "b1") == contents and Fs.files["outside"] == [9]
}

test "a folder that can't be made or written isn't opened" {
  Fs.files["taken"] = []
  expect open("taken", "ours") fails io.Error { .. }
  expect open("taken/night", "ours") fails io.Error { .. }

  _ = one_saved()
  Fs.free_bytes = 0
  expect open("night", "ours") fails io.Error { reason: :full, .. }
}
