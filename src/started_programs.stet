// What follows when LaTeX starts another program, such as a plotter or a converter. LaTeX's
// recording has nothing of what that reads or writes. The runner finds what it wrote by looking in
// the work folder, but what it read can't be found out. So once it has written a file, it's taken
// to have read all that it could have.
import ./build { Build }
import ./contents { Content, Version, names_changed }
import ./passes { Pass, names_read_by }

// What's known of the programs of some passes, which are usually all the good ones of an attempt.
pub type Programs {
  pub readonly has_written: Bool = false,

  // The names of the file that the PDF is to be copied over. It's only an input if it's seen to be
  // read.
  pub readonly spared: Set<Text>,
}

pub fn Programs.new(take spared: Set<Text> = Set()) -> Programs { Programs { spared } }

// Takes in the files that the programs of one pass wrote.
pub fn Programs.note_written(edit self, names: Set<Text>) {
  if not names.is_empty() { @has_written = true }
}

pub fn Programs.sources_read(self, sources: Version) -> Set<Text> {
  claim if @has_written {
    every name, _ in sources {
      result.has(name) or contents.is_outside(name) or @spared.has(name)
    }
  }

  if @has_written { contents.names_inside(sources).difference(@spared) } else { Set() }
}

pub fn Programs.step_outputs_read(self, build: Build) -> Set<Text> {
  if @has_written { Set.of(build.made.keys()) } else { Set() }
}

// For a pass that began with `files`, among them the helpers `found`, and ended with the helpers
// `left`. It's compared with the earlier passes from position `since` on.
pub fn Programs.helpers_read(
  self,
  files: Version,
  found: Map<Text, Content>,
  left: Map<Text, Content>,
  passes: [Pass],
  since: Size,
) -> Set<Text> {
  claim if @has_written {
    every name, helper in found {
      result.has(name) or has_differed(passes, files, name, helper)
    }
  }

  if not @has_written { return Set() }
  alike = passes[since..].filter(pass => pass.footprint.matches(files))
  Set.of(found.keys() + left.keys()).filter(name => not is_timed_in_pass(name, found, left, alike))
}

// Whether LaTeX has read what it would in these files, in a pass with another version of the
// helper.
pub spec fn has_differed(passes: [Pass], files: Version, name: Text, helper: Content) -> Bool {
  opaque

  any pass in passes {
    pass.footprint.matches(files) and pass.helpers.get(name)?.digest != helper.digest
  }
}

// A helper is timed if it has the time in it, as a log does. It never settles, so it can't count as
// read by a program. Nothing says which helpers are timed, and these two functions guess.
//
// The first decides whether a change calls for another pass. It can wait for evidence, since that
// only costs a pass: the helper has already differed among the `alike` passes, in which LaTeX read
// the same as in this one, and this one changed it again.
fn is_timed_in_pass(
  name: Text,
  found: Map<Text, Content>,
  left: Map<Text, Content>,
  alike: [Pass],
) -> Bool {
  before = found.get(name)?.digest
  left.get(name)?.digest != before and alike.any(pass => pass.helpers.get(name)?.digest != before)
}

// The second decides whether a change makes a write-once file stale. By then LaTeX has settled, so
// a helper that its last pass still changed is timed. Such a file may also come with a timed one
// that's only written along with it. So once they've been made again, any helper that LaTeX doesn't
// read is taken to be timed too.
pub fn timed_once_settled(
  settled: Map<Text, Content>,
  passes: [Pass],
  is_remade: Bool,
) -> Set<Text> {
  claim every name in names_read_by(passes) {
    result.has(name)
      == (passes[passes.size - 1].generated.get(name)?.digest != settled.get(name)?.digest)
  }

  still_changing = names_changed(passes[passes.size - 1].generated, settled)
  if not is_remade { return still_changing }
  helpers = Set.of(settled.keys() + passes.flat_map(pass => pass.generated.keys()))
  still_changing.union(helpers.difference(names_read_by(passes)))
}

// The helpers that a started program wrote and that LaTeX doesn't read. Any of them may be its note
// of what it has already converted.
pub fn notes(build: Build) -> Set<Text> {
  last = build.typesetting else return Set()
  last.program_helpers.filter(name => build.helpers.has(name) and not last.opened.has(name))
}

// The lost files that a started program made, and that a note may keep it from making again.
pub fn conversions_at_risk(build: Build, sources: Version) -> Set<Text> {
  last = build.typesetting else return Set()
  if notes(build).is_empty() { return Set() }
  build.names_lost(sources).intersection(last.program_helpers)
}
