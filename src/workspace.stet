// The private folder in which the tools run, on a copy of the sources. So a save can't reach a pass
// that has begun, and nothing that a tool writes can be taken for a save.
import file_details
import io
import ./contents { Content, Digest, Version }
import ./scanner { Details, Listing, Scanner, Stamp }
import ./sources { Sources }

pub type Workspace {
  pub readonly folder: Path,
  scanner: Scanner,
  filled: Map<Text, Stamp> = Map(),  // each file as it was left for the pass
}

pub fn Workspace.new(folder: Path) -> Workspace {
  Workspace { folder, scanner: Scanner.new(folder, follows_links: false) }
}

// Makes the folder hold these sources and helpers and nothing else, whatever was left in it.
// Returns the version of the sources that it got, which isn't the one in `wanted` if she has saved
// since.
pub fn Workspace.fill(
  edit self,
  sources: Sources,
  wanted: Listing,
  helpers: Map<Text, Content>,
) -> Version {
  io.make_folders(@folder, durable: false)
  top = io.Folder.open_to_edit(@folder)
  var given = copy helpers
  given.retain((name, _) => has_room(wanted, helpers, name))
  found = @scanner.scan(_ => true)
  kept = remove_unwanted(top, found, wanted, given)

  var stamps = @scanner.stamps.filter((name, _) => kept.has(name))
  var version = copy wanted.files
  for name, _ in wanted.files {
    if given.has(name) { continue }
    hers = wanted.details.get(name) else panic("a listed file has details")

    // LaTeX may overwrite the copy, even if her own file is read-only.
    details = Details { ..hers, mode: (hers.mode & 0o777) | 0o600 }
    if kept.has(name) {
      if found.details.get(name) == details { continue }
    } else if sources.open(name) is some(file) {
      version[name] = copy_in(file, top, name)
    } else {
      version.swap_remove(name)
      continue
    }

    set_details(top, name, details)
    stamps[name] = stamp_of(top, name)
  }

  for name, helper in given {
    if kept.has(name) { continue }
    if name.cut_last('/') is (parent, some(_)) { top.make_folders(parent, durable: false) }
    top.save(name, helper.bytes.value, durable: false)
    if helper.is_executable {
      set_details(top, name, Details { mode: 0o700, modified: stamp_of(top, name).modified })
    }

    stamps[name] = stamp_of(top, name)
  }

  @filled = stamps
  version
}

fn stamp_of(top: io.Folder, name: Str) -> Stamp {
  Stamp.new(file_details.metadata_in(top, name) else fail top.error(name, :missing))
}

// A helper gives way to a folder of hers with its name, or any file with its folder's name.
// LaTeX's next pass then doesn't leave it, so it goes from the build too.
fn has_room(hers: Listing, helpers: Map<Text, Content>, helper: Str) -> Bool {
  var path = helper
  while path.cut_last('/') is (parent, some(_)) {
    if hers.files.has(parent) or helpers.has(parent) { return false }
    path = parent
  }

  not hers.folders.has(helper)
}

// Her folder as a step is to find it: without these outputs, but with the folders for them.
pub fn with_room_for(outputs: [Text], hers: Listing, helpers: Map<Text, Content>) -> Listing {
  var wanted = copy hers
  wanted.files.retain((name, _) => not outputs.has(name))
  for name in outputs {
    if name.cut_last('/') is (parent, some(_)) and has_room(hers, helpers, name) {
      wanted.folders.add(parent)
    }
  }

  wanted
}

// Leaves the wanted folders, and the files that are already right. Returns the names of those
// files.
fn remove_unwanted(
  top: io.Folder,
  found: Listing,
  wanted: Listing,
  helpers: Map<Text, Content>,
) -> Set<Text> {
  for name in found.unusable { top.remove_tree(name, durable: false) }

  var kept = Set<Text>()
  for name, digest in found.files {
    if (helpers.get(name)?.digest else wanted.files.get(name)) == digest {
      kept.add(name)
    } else {
      top.remove(name, durable: false)
    }
  }

  // In this order, a folder comes after those inside it.
  for name in reverse found.folders.difference(wanted.folders).keys().sorted() {
    _ = top.remove_folder_if_empty(name, durable: false)
  }

  for name in wanted.folders.difference(found.folders) { top.make_folders(name, durable: false) }
  kept
}

// Returns the digest of the bytes that were copied, since the file may be changing meanwhile.
fn copy_in(file: io.File, top: io.Folder, name: Str) -> Digest {
  var digest: Digest? = none
  top.save_with(name, durable: false, add => { digest = scanner.read_pieces(file, add) })
  digest else panic("a file that was saved has been filled")
}

// Some disks, such as FAT, refuse these, and most theses can do without.
fn set_details(top: io.Folder, name: Str, details: Details) {
  file_details.set_metadata(top, name, mode: details.mode, modified: details.modified) catch e {
    if e.reason is not :denied | :unsupported { fail e }
  }
}

// Reads every file that isn't one of these sources, apart from those that are skipped.
pub fn Workspace.generated_files(
  edit self,
  sources: Version,
  skipped: Set<Text> = Set(),
) -> Map<Text, Content> {
  var generated = Map<Text, Content>()
  for name, digest in @scanner.scan(_ => true).files {
    if sources.get(name) != digest and not skipped.has(name) {
      generated[name] = Content.new(io.read(@scanner.path(name)))
    }
  }

  generated
}

// Returns none unless there's a regular file, with no link on the way to it.
pub fn Workspace.read(self, name: Str) -> Content? {
  top = io.Folder.open_to_read(@folder)
  scanner.if_usable(() => {
    entry = try (file_details.metadata_in(top, name) catch io.Error { reason: :link, .. } { none })
    if entry.kind is not :file { return none }
    some(Content { ..Content.new(top.read(name)), is_executable: (entry.mode & 0o100) != 0 })
  })
}

// The files that have been written since the folder was filled, even if with the same contents.
pub fn Workspace.names_written(edit self) -> List<Text> {
  _ = @scanner.scan(_ => true)
  @scanner.stamps.filter((name, stamp) => @filled.get(name) != stamp).keys()
}

// Whether the latest look at the folder found this file.
pub fn Workspace.has(self, name: Text) -> Bool { @scanner.stamps.has(name) }

// How many files have gone since the folder was filled.
pub fn Workspace.count_lost(self) -> Size {
  @filled.count((name, _) => {
    scanner.if_usable(() => file_details.metadata(@scanner.path(name), false)) is none
  })
}
