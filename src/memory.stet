// Keeps the latest settled build on the disk, so that a restart doesn't repeat its passes.
import bytes { Bytes }
import io
import sha256
import ./build { Build }

data Saved {
  latex: Text,  // Another typesetter would make another document from the same files.
  build: Build,
  may_have_leftovers: Bool = true,  // The first release kept any helper that was read.
}

Saved is Bytes { is_saved = true }

pub data Memory { file: Path, latex: Text }

const checksum_size = 32

pub fn Memory.save(self, build: Build) {
  encoded = bytes.encode(Saved { latex: @latex, build, may_have_leftovers: false })

  // This isn't synced, since it can be made again. The checksum shows if a power cut has torn it.
  io.save_with(@file, durable: false, add => {
    add(sha256.sha256(encoded))
    add(encoded)
  })
}

// Returns none if there's no build that can be used.
pub fn Memory.load(self) -> Build? {
  contents = io.read(@file) catch io.Error { reason: :missing, .. } { return none }
  encoded = try contents.slice(checksum_size, contents.size)
  if not contents.starts_with(sha256.sha256(encoded)) { return none }
  saved = try bytes.try_decode<Saved>(encoded)
  if saved.latex != @latex { return none }

  // Nothing there tells a leftover from a file that's written once, so both have to go.
  var build = take saved.build
  if saved.may_have_leftovers { build.drop_helpers(build.names_only_read(build.helpers)) }
  build
}
