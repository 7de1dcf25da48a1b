// Finds what's in a folder by content, without reading the unchanged files again each time.
import file_details
import io
import sha256
import system
import unix
import ./contents { Digest, Version }

// What a tool may go by besides a file's contents. A change to these never calls for a run.
pub data Details { mode: Int, modified: system.FileTime }

pub data Listing {
  files: Version = Map(),
  details: Map<Text, Details> = Map(),  // of each file
  folders: Set<Text> = Set(),
  unusable: List<Text> = [],  // such as pipes, broken links and files that may not be read
  has_links: Bool = false,    // symbolic or hard, so that a file may be saved from elsewhere
}

// No program can set a file's time of last change, so even `cp -p` gives it a new stamp.
pub data Stamp {
  device: Int,
  inode: Int,
  size: Int,
  modified: system.FileTime,
  changed: system.FileTime,
}

pub fn Stamp.new(file: unix.Metadata) -> Stamp {
  Stamp {
    device: file.device,
    inode: file.inode,
    size: file.size,
    modified: file.modified,
    changed: file.changed,
  }
}

pub type Digests { known: Map<Text, (Stamp, Digest)> }

pub type Scanner {
  top: Path,
  follows_links: Bool,
  digests: Digests = Digests.new(),
  pub readonly stamps: Map<Text, Stamp> = Map(),  // of the files that the last scan found
}

// Two writes within one tick of the disk's clock can leave the same stamp. FAT's tick is longest.
const longest_tick = 2s

const piece_size = 256 * 1024

pub fn Scanner.new(top: Path, follows_links: Bool) -> Scanner { Scanner { top, follows_links } }

pub fn Scanner.path(self, name: Str) -> Path {
  path = @top.inside(name) else panic("a listed name is below the top")
  if @follows_links { path.any_links() } else { path }
}

// Whether a failure is about that one entry, and not about the disk.
fn is_unusable(failure: io.Error) -> Bool {
  failure.reason is :missing | :denied | :invalid | :not_folder | :is_folder | :not_file
}

// Returns none if the entry that `look` asks about is unusable.
pub fn if_usable<T: Owned>(look: fn() -> T? fails io.Error) -> T? {
  look() catch e {
    if is_unusable(e) { return none }
    fail e
  }
}

// Lists the whole tree, apart from the paths that `includes` rejects.
pub fn Scanner.scan(edit self, includes: fn(Str) -> Bool) -> Listing {
  top = file_details.metadata(@top, true) else fail io.error(@top, :missing)
  @stamps.clear()
  var listing = Listing {}
  var pending: List<(Text, List<unix.Metadata>)> = io.list_names(@top).map(name => (name, [top]))
  while pending.pop() is some((name, above)) {
    if not includes(name) { continue }
    pending.append(@visit(name, above, edit listing) catch e {
      if not is_unusable(e) { fail e }
      listing.unusable.push(name)
      []
    })
  }

  @digests.known.retain((name, _) => listing.files.has(name))
  listing
}

// Adds one entry to the listing. If it's a folder, returns its entries and the folders above them.
fn Scanner.visit(
  edit self,
  name: Str,
  above: [unix.Metadata],
  edit listing: Listing,
) -> List<(Text, List<unix.Metadata>)> {
  path = @path(name)
  var entry = file_details.metadata(path, false) else return []
  if entry.kind is :link and @follows_links {
    listing.has_links = true
    entry = file_details.metadata(path, true) else fail io.error(path, :missing)
  }

  // A link to a folder above it would make the tree endless.
  if entry.kind is :folder and not above.any(folder => folder.is_same_file(entry)) {
    names = io.list_names(path)
    listing.folders.add(name)
    return names.map(child => ("{name}/{child}", above + [entry]))
  }

  if entry.kind is not :file { fail io.error(path, :not_file) }
  if entry.links > 1 { listing.has_links = true }
  listing.files[name] = @digests.of(name, path, entry)
  @stamps[name] = Stamp.new(entry)

  // A figure whose time is in the future would be converted again by every pass.
  listing.details[name] = Details { mode: entry.mode, modified: min(entry.modified, entry.changed) }
  []
}

pub fn Digests.new() -> Digests { Digests { known: Map() } }

pub fn Digests.of(edit self, name: Str, path: Path, file: unix.Metadata) -> Digest {
  stamp = Stamp.new(file)
  if @known.get(name) is some((known_stamp, digest)) and known_stamp == stamp { return digest }

  is_recent = file.changed >= system.FileTime.of(Clock.now() - longest_tick)
  digest = read_pieces(file_details.open_regular_file(path), _ => {})
  if not is_recent { @known[name] = (stamp, digest) }
  digest
}

// Returns the digest of the bytes that were passed on, since the file may be changing meanwhile.
// `File.read_with` won't do, as it fails if a save cuts the file short.
pub fn read_pieces(file: io.File, pass_on: fn([u8]) fails io.Error) -> Digest {
  size = file.size()
  var hash = sha256.Sha256.new(), buffer = List.filled(min(size, piece_size), u8(0))
  for at in 0..size by piece_size {
    count = file.read_at(at, edit buffer)
    hash.add(buffer[..count])
    pass_on(buffer[..count])
  }

  hash.digest()
}
