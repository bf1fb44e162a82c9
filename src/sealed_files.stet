// A folder of files that are read back exactly as they were saved, or not at all.
//
// Each file ends with a seal: a hash of its owner, its name and its contents. A file that has been
// damaged, renamed or saved for another owner doesn't match its seal, and counts as missing.
import codec
import io
import sha256 { Sha256 }

const seal_size = 32

// An io.Folder follows no link, so none that's planted there can lead a save out of it. The owner
// may hold a secret, and is never written.
pub type SealedFiles { folder: io.Folder, owner: Text }

// The first word of a file's name.
pub type Kind = probe | report | slowdowns

// Makes the folder if need be, and fails unless it can be written.
pub fn open(path: Path, owner: Str) -> SealedFiles {
  files = SealedFiles { folder: io.Folder.open_or_create(path), owner }
  files.save(:probe, "", [])
  files.folder.remove(files.name_of(:probe, ""))
  files
}

// Saves all of it durably, or fails and leaves no such file. A key can be any bytes.
pub fn SealedFiles.save(self, kind: Kind, key: [u8], take contents: List<u8>) {
  name = @name_of(kind, key)
  contents.extend(@hash(name, contents))
  @overwrite(name, contents) catch e {
    // If only the last sync failed, the file is there. `e` is the failure to report.
    @folder.remove(name) catch _ {}
    fail e
  }
}

fn SealedFiles.overwrite(self, name: Str, sealed: [u8]) {
  @folder.save(name, sealed) catch io.Error {
    reason: :is_folder | :link | :not_file | :denied,
    ..,
  } {
    // Something else has taken the file's place.
    @folder.remove_tree(name)
    @folder.save(name, sealed)
  }
}

pub fn SealedFiles.load(self, kind: Kind, key: [u8]) -> List<u8>? {
  @load_named(@name_of(kind, key))
}

// Returns the contents of each sound file of this kind.
pub fn SealedFiles.load_all(self, kind: Kind) -> List<List<u8>> {
  names = @folder.list_names().filter(name => name.starts_with("{kind.name}-"))
  names.filter_map(name => @load_named(name))
}

fn SealedFiles.load_named(self, name: Str) -> List<u8>? {
  // Whatever keeps a file from being read, it's as good as lost.
  var contents = @folder.read(name) catch _ { return none }
  seal = contents.split_off(try Size.of(contents.size - seal_size))
  if seal == @hash(name, contents) { contents } else { none }
}

fn SealedFiles.name_of(self, kind: Kind, key: [u8]) -> Text {
  "{kind.name}-{codec.hex(@hash(kind.name, key))}"
}

// The sizes keep the three parts from running into each other.
fn SealedFiles.hash(self, label: Str, data: [u8]) -> [u8; seal_size] {
  var hasher = Sha256.new()
  hasher.add("{@owner.size} {@owner} {label.size} {label}")
  hasher.digest_with(data)
}
