// Short ways to write sets of files, for the tests of several modules.
import ../build { Output }
import ../contents { Content, Version }
import ../tex_files { Recording }

pub fn contents_of(files: [(Str, Str)]) -> Map<Text, Content> {
  var found = Map<Text, Content>()
  for (name, text) in files { found[name] = Content.new(copy text.bytes) }
  found
}

pub fn version_of(files: [(Str, Str)]) -> Version {
  var version = Map<Text, [u8; 32]>()
  for name, content in contents_of(files) { version[name] = content.digest }
  version
}

pub fn names(list: [Str]) -> Set<Text> {
  var found = Set<Text>()
  for name in list { found.add(name) }
  found
}

// The output of a pass that began with the helpers `found`.
pub fn output_of(
  found: Map<Text, Content>,
  reads: [Str],
  writes: [(Str, Str)],
  product: Str = "",
) -> Output {
  var helpers = copy found, recording = Recording { inputs: names(reads) }
  for name, content in contents_of(writes) {
    helpers[name] = content
    recording.outputs.add(name)
  }

  Output { product: Content.new(copy product.bytes), helpers, recording }
}
