// Keeps the latest settled build on the disk, so that a restart doesn't repeat its passes.
import bytes { Bytes }
import io
import sha256
import ./build { Build }

data Saved {
  latex: Text,  // Another typesetter would make another document from the same files.
  build: Build,
  may_be_stale: Bool = true,  // Earlier releases didn't record enough to vouch for a build.
  ignored: List<Text> = [],   // The build doesn't say what it read at these full paths.
}

Saved is Bytes {
  is_saved = true
  removed = ["may_have_leftovers", "may_lack_inputs"]
}

pub data Memory { file: Path, latex: Text, ignored: List<Text> }

const checksum_size = 32

pub fn Memory.save(self, build: Build) {
  encoded = bytes.encode(Saved { latex: @latex, build, may_be_stale: false, ignored: @ignored })

  // This isn't synced, since it can be made again. The checksum shows if a power cut has torn it.
  io.save_with(@file, durable: false, add => {
    add(sha256.sha256(encoded))
    add(encoded)
  })
}

// Returns none if there's no build that can be used.
pub fn Memory.load(self) -> Build? {
  contents = io.read(@file) catch io.Error { reason: :missing, .. } { return none }
  encoded = try contents.slice(checksum_size, contents.size)
  if not contents.starts_with(sha256.sha256(encoded)) { return none }
  saved = try bytes.try_decode<Saved>(encoded)
  if saved.latex != @latex { return none }

  var build = take saved.build
  if saved.may_be_stale { build.drop_unread_helpers() }
  if saved.may_be_stale or saved.ignored.any(path => not @ignored.has(path)) {
    build.forget_inputs()
  }

  build
}
