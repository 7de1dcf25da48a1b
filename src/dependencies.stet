// What a pass of LaTeX depends on. That's the files in its recording, and those that are added
// here. It's asked for two purposes, and each has a function:
// - `pass_for` says what another pass has to find in order to repeat this one, which is a cycle.
//   The sources stay the same throughout an attempt, so it only adds files that are generated.
// - `depend_on_unrecorded` says which other changes call for a pass, in this attempt or a later
//   one.
part of attempt

// Describes the pass that began with `files` and left this output. Call this before the build has
// taken it in.
fn Attempt.pass_for(self, files: Version, output: Output) -> Pass {
  proved require every name, _ in @build.helpers { files.has(name) }

  claim identical(result.helpers, @build.helpers)
  claim result.footprint.matches(files) and result.has_same_program_inputs(files)
  claim if @programs.has_written {
    every name, helper in @build.helpers {
      result.program_inputs.has(name) or has_differed(@passes, files, name, helper)
    }
  }

  // A step's output counts if it hid what the pass wrote, or if an earlier pass read it, since that
  // may have made a write-once file from it.
  var inputs = output.recording.inputs.union(@programs.step_outputs_read(@build))
  inputs.extend(@build.made.keys().filter(name => {
    output.recording.outputs.has(name) or @passes.any(pass => pass.footprint.inputs.has(name))
  }))

  // These count among the build's inputs too. Passes from before a file was dropped are no evidence
  // that a helper has the time in it, since dropping one sets the others moving again.
  since = max(@first_clean, @write_once.last_remake())
  helpers_read = @programs.helpers_read(files, @build.helpers, output.helpers, @passes, since)

  Pass {
    footprint: Footprint.new(files, inputs),
    helpers: @build.helpers,
    generated: @build.generated(),
    program_inputs: contents.select(files, helpers_read.keys()),
  }
}

// Adds to the inputs of the build's last pass, which began with the helpers `found`. Call this once
// its leftovers have gone, or they'd be taken for write-once files.
fn Attempt.depend_on_unrecorded(edit self, found: Map<Text, Content>) {
  claim identical(self, Attempt { ..old self, build: @build })
  claim @build.job == (old @build).job and identical(@build.helpers, (old @build).helpers)
  claim @build.has_pass_of(old @build)
  claim if @programs.has_written { @depends_on_every_source() }

  // TeX doesn't record looking for a file that has gone, and would read it if it came back.
  var names = contents.names_absent(@sources)

  // A program that makes the bibliography may read these outside the copy too.
  names.add_all(@build.inputs_of_replaced_tools())

  names.add_all(@programs.sources_read(@sources))
  names.add_all(@programs.step_outputs_read(@build))

  // A write-once file stands for whatever the pass that made it read.
  seen_read = names_read_by(@passes)
  if not @build.names_only_read(found).is_empty() { names.add_all(seen_read) }

  @build.depend_on(@sources, names, seen_read)
}

spec fn Attempt.depends_on_every_source(self) -> Bool {
  last = @build.typesetting else return true
  every name, _ in @sources {
    last.footprint.inputs.has(name) or contents.is_outside(name) or @programs.spared.has(name)
  }
}
