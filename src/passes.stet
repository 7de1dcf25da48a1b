// What an attempt remembers of each of LaTeX's passes.
import ./contents { Content, Footprint, Version }

// What a pass began with.
pub data Pass {
  footprint: Footprint,
  helpers: Map<Text, Content>,
  generated: Map<Text, Content>,  // those and the steps' outputs
  program_inputs: Version,        // the helpers that count as read by a program that it started
}

pub fn Pass.has_same_program_inputs(self, files: Version) -> Bool {
  @program_inputs.all((name, digest) => files.get(name) == digest)
}

pub fn names_read_by(passes: [Pass]) -> Set<Text> {
  var names = Set<Text>()
  for pass in passes { names.extend(pass.footprint.inputs.keys()) }
  names
}
