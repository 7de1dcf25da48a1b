// Files are compared by what they hold, and never by when they were written.
import sha256

pub type Digest = [u8; 32]

// One version of a set of files: each name, such as chapters/conics.tex, with its digest.
pub type Version = Map<Text, Digest>

// Whether a path leads out of the copy in which the tools run. A file that they reach in this way
// is named by that path, and is a source like any other.
pub fn is_outside(name: Str) -> Bool { name.starts_with("/") or name.split('/').has("..") }

pub fn names_inside(files: Version) -> Set<Text> {
  claim every name: Text {
    result.has(name) == (files.has(name) and not is_outside(name))
  }

  Set.of(files.keys().filter(name => not is_outside(name)))
}

// What a version has for a path outside with no regular file at it, so that one's arrival shows.
pub const absent: Digest = [0; 32]

pub fn names_absent(files: Version) -> Set<Text> {
  Set.of(files.keys().filter(name => files.get(name) == absent))
}

// Replaces the part of a version that's outside the copy.
pub fn with_outside(files: Version, outside: Version) -> Version {
  claim every name: Text {
    result.get(name) == if is_outside(name) { outside.get(name) } else { files.get(name) }
  }

  var joined = copy files
  joined.retain((name, _) => not is_outside(name))
  for name, digest in outside {
    if is_outside(name) { joined[name] = digest }
  }

  joined
}

pub fn select(files: Version, names: [Text]) -> Version {
  claim every name: Text {
    result.get(name) == if names.has(name) { files.get(name) } else { none }
  }

  var selected = Map<Text, Digest>()
  for name in names {
    if files.get(name) is some(digest) { selected[name] = digest }
  }

  selected
}

// The files of the copy that these paths may stand for, through a link or a tool's search path.
// TeX's search disregards case if it has to.
pub fn namesakes(files: Version, paths: [Text]) -> List<Text> {
  wanted = Set.of(paths.map(path => last_part(path)))
  files.keys().filter(name => wanted.has(last_part(name)) and not is_outside(name))
}

fn last_part(path: Str) -> Text { (path.cut_last('/').1 else path).lower_ascii() }

// A file that's held in memory. Copies share their bytes.
pub data Content { digest: Digest, bytes: Frozen<List<u8>>, is_executable: Bool = false }

pub fn Content.new(take bytes: List<u8>) -> Content {
  Content { digest: sha256.sha256(bytes), bytes: Frozen.of(bytes) }
}

pub fn digests(files: Map<Text, Content>) -> Version {
  var version = Map<Text, Digest>()
  for name, content in files { version[name] = content.digest }
  version
}

pub fn names_changed(before: Map<Text, Content>, after: Map<Text, Content>) -> Set<Text> {
  claim every name: Text {
    result.has(name) == (before.get(name)?.digest != after.get(name)?.digest)
  }

  names = before.keys() + after.keys()
  Set.of(names.filter(name => before.get(name)?.digest != after.get(name)?.digest))
}

// What has to stay as it is for a run to stand. `inputs` begin as the files that it read, and a
// build adds others that it depends on. `unread` names the files that were there without being
// read.
pub data Footprint { inputs: Version, unread: Set<Text> }

// `files` are those that the run began with, and `names_read` the ones that it opened.
pub fn Footprint.new(files: Version, names_read: Set<Text>) -> Footprint {
  claim every name: Text {
    result.inputs.get(name) == if names_read.has(name) { files.get(name) } else { none }
  }

  claim every name: Text {
    result.unread.has(name) == (files.has(name) and not names_read.has(name))
  }

  var inputs = Map<Text, Digest>(), unread = Set<Text>()
  for name, digest in files {
    if names_read.has(name) { inputs[name] = digest } else { unread.add(name) }
  }

  Footprint { inputs, unread }
}

// Whether the run would see just the same if it were repeated on these files. A new file counts as
// a difference, because TeX doesn't record the files that it looked for and didn't find.
pub fn Footprint.matches(self, files: Version) -> Bool {
  claim result
    == (every name, digest in @inputs { files.get(name) == digest }
      and every name, _ in files { @inputs.has(name) or @unread.has(name) or is_outside(name) })

  @inputs.all((name, digest) => files.get(name) == digest)
    and files.all((name, _) => not @is_new(name))
}

// A file outside the copy may have been there long before a tool named it.
fn Footprint.is_new(self, name: Text) -> Bool {
  not (@inputs.has(name) or @unread.has(name) or is_outside(name))
}

// Returns one of the files that keep these from matching.
pub fn Footprint.find_change(self, files: Version) -> Text? {
  claim (result is none) == @matches(files)
  claim if result is some(name) { files.get(name) != @inputs.get(name) }

  for name, digest in @inputs {
    if files.get(name) != digest { return name }
  }

  for name, _ in files {
    if @is_new(name) { return name }
  }

  none
}
