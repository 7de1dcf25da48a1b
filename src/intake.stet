// How an attempt takes in each run that has ended.
part of attempt

// Takes in a good pass of LaTeX. There's no way to take in a failed one. `outside` has the sources
// outside the copy, some of which this pass may be the first to name.
pub fn Attempt.record_pass(edit self, output: Output, outside: Version = Map()) {
  proved require @build.is_due(:latex, @sources)
  proved require every name, _ in output.helpers { not @build.made.has(name) }

  spec has_program_written = (old @programs).has_written or not output.program_writes.is_empty()
  claim identical(@sources, contents.with_outside(old @sources, outside))
  claim @max_passes == old @max_passes
  claim @tools_run == old @tools_run + [:latex]

  // The count of runs starts over at most once, when write-once files are first made again.
  claim @write_once.remakes.size >= old @write_once.remakes.size
  claim @write_once.first_counted <= old @write_once.first_counted
    or (old @write_once.remakes.size == 0 and @write_once.remakes.size == 1)

  // Each pass is remembered, so that a return to the files it began with is noticed.
  claim @passes.size == old @passes.size + 1
  claim every at in 0..(old @passes).size { identical(@passes[at], (old @passes)[at]) }
  claim @passes[@passes.size - 1].footprint.matches((old @build).files(@sources))
    and @passes[@passes.size - 1].has_same_program_inputs((old @build).files(@sources))

  // The build knows of each file that the pass read outside the copy, whatever she ignores.
  claim every name in output.recording.inputs {
    @build.names_opened_outside().has(name) or not contents.is_outside(name)
  }

  // An earlier version's file only outlasts a pass that wrote it, unless it's a bibliography, an
  // index or a chapter's .aux file.
  claim every name, before in (old @build).helpers {
    if (old @inherited).has(name) and @build.helpers.get(name) is some(after) {
      output.recording.outputs.has(name)
        or after.digest != before.digest
        or tools.is_product_name(@build.job, name)
        or tools.chapter_files(@build.job, (old @build).helpers).has(name)
    }
  }

  // Such a file stays noted for as long as it's there, since an old .aux file may have written it.
  claim every name in old @inherited { @inherited.has(name) or not @build.helpers.has(name) }

  // Once a program that LaTeX started has written a file, every source in her folder is an input,
  // unless it's spared.
  claim if has_program_written {
    @build.typesetting is some(last) and every name, _ in @sources {
      last.footprint.inputs.has(name)
        or contents.is_outside(name)
        or (old @programs).spared.has(name)
    }
  }

  // So is each helper, as the pass found it, unless an earlier pass read the same with another
  // version of it. Otherwise what the program made from it could be an edit behind.
  claim if has_program_written {
    @build.typesetting is some(last) and every name, helper in (old @build).helpers {
      last.footprint.inputs.get(name) == (old @build).files(@sources).get(name)
        or has_differed(old @passes, (old @build).files(@sources), name, helper)
    }
  } by {
    prove @build.typesetting is some(last)
      and every name, _ in @passes[@passes.size - 1].program_inputs {
        last.footprint.inputs.get(name) == (old @build).files(@sources).get(name)
      }
  }

  // Passes are left out of the search for a cycle only when such a file goes, and each goes once.
  claim every name in @inherited { (old @inherited).has(name) }
  claim @first_clean == old @first_clean
    or any name in old @inherited { not (@inherited.has(name) or @build.helpers.has(name)) }

  @sources = contents.with_outside(@sources, outside)
  @programs.note_written(output.program_writes)

  files = @build.files(@sources)
  found = copy @build.helpers
  pass = @pass_for(files, output)
  to_keep = @names_kept(output)
  @build.record_pass(@sources, output, to_keep, also_read: Set.of(pass.program_inputs.keys()))
  @write_once.note_pass(@build, found, at: @passes.size)
  @written = proof_only(@written + output.names_written(files))
  @passes.push(pass)
  @tools_run.push(:latex)

  if drop_leftovers(edit @build, edit @inherited, found, @sources) { @first_clean = @passes.size }
  @complete_pass(found)
}

// Has the last pass, which began with `found`, depend on all that it should, and calls for another
// if it leaves a write-once file stale.
fn Attempt.complete_pass(edit self, found: Map<Text, Content>) {
  proved require @passes.size > 0

  claim identical(self, Attempt { ..old self, build: @build, write_once: @write_once })
  claim @write_once.remakes.size >= old @write_once.remakes.size
  claim @write_once.first_counted <= old @write_once.first_counted
    or (old @write_once.remakes.size == 0 and @write_once.remakes.size == 1)
  claim @build.job == (old @build).job and @build.has_pass_of(old @build)
  claim every name, helper in @build.helpers {
    (old @build).helpers.get(name)?.digest == helper.digest
  }

  claim if @programs.has_written { @depends_on_every_source() }

  @depend_on_unrecorded(found)

  // This doesn't wait for the other tools, since a save may end the attempt while they run.
  if not @needs_pass() {
    @write_once.remake_stale(edit @build, @passes, @tools_run.size)
  }
}

// The helpers that outlast a pass even if it doesn't seem to have touched them. It may only have
// checked that they're there.
fn Attempt.names_kept(self, output: Output) -> Set<Text> {
  var names = tools.databases_and_styles(@build.job, output.helpers)
  names.extend(@write_once.inputs_of(@plan))
  names
}

// A leftover is a file that an earlier version wrote, and that the last pass only read. Returns
// whether there were any. The next pass then finds her own copy or no file. If it writes the file
// again for that reason, the file is this version's own, and stays for as long as it's read.
fn drop_leftovers(
  edit build: Build,
  edit inherited: Set<Text>,
  found: Map<Text, Content>,
  sources: Version,
) -> Bool {
  spec only_read = (old build).names_only_read(found)
  claim every name, helper in build.helpers {
    (old build).helpers.get(name)?.digest == helper.digest
      and not ((old inherited).has(name) and only_read.has(name))
  }

  claim if (old build).typesetting is some(pass) {
    every name, _ in build.helpers {
      if (old inherited).has(name) and found.has(name) and not pass.rewritten.has(name) {
        tools.chapter_files(build.job, found).has(name) or tools.is_product_name(build.job, name)
      }
    }
  }

  claim build.has_pass_of(old build)
  claim every name in inherited { (old inherited).has(name) }
  claim every name in old inherited { inherited.has(name) or not build.helpers.has(name) }
  claim if result {
    any name in old inherited { not (inherited.has(name) or build.helpers.has(name)) }
  }

  leftovers = build.names_only_read(found).intersection(inherited)
  if leftovers.is_empty() { return false }
  build.drop_helpers(leftovers)
  inherited = inherited.difference(leftovers)

  // A write-once file may have been made from a leftover, so it goes as it would after an edit.
  build.adapt_to(sources)
  true
}

// Takes in a good run of BibTeX, Biber or MakeIndex. `outside` is as for a pass.
pub fn Attempt.record_tool(edit self, tool: Tool, output: Output, outside: Version = Map()) {
  proved require tool is not :latex and @build.is_due(tool, @sources)
  proved require every name, _ in output.helpers { not @build.made.has(name) }

  claim identical(self, Attempt {
    ..old self,
    sources: @sources,
    build: @build,
    tools_run: @tools_run,
  })

  claim identical(@sources, contents.with_outside(old @sources, outside))
  claim @tools_run == old @tools_run + [tool]

  @sources = contents.with_outside(@sources, outside)
  @build.record_tool(tool, @sources, output)
  @tools_run.push(tool)

  // An edit to a database or a style only reaches LaTeX now, if the tool made something new.
  if @passes.is_empty() { @build.adapt_to(@sources) }
}

// Takes in a step's good run.
pub fn Attempt.record_step(edit self, step: Step, made: Map<Text, Made>) {
  claim identical(@sources, old @sources)

  @steps_run.push(StepRun { first_output: step.outputs[0], tools_before: @tools_run.size })
  @write_once.note_step(made)
  @build.record_step(@sources, made)
  if @passes.is_empty() { @build.adapt_to(@sources) }
}

// Call this in place of taking in a pass that didn't make a lost conversion again. It can't be done
// beforehand, since what looks like a note may be what the conversion is made from.
pub fn Attempt.drop_notes(edit self) {
  proved require @build.is_due(:latex, @sources)

  claim identical(@sources, old @sources)

  notes = started_programs.notes(@build)
  @build.drop_helpers(notes)
  @build.call_for_lost(notes)
}

// Whether a tool that has failed lacks a database that a later pass may write. An attempt that
// began with helpers has a second try instead.
pub fn Attempt.may_yet_get_database(self, tool: Tool) -> Bool {
  files = @build.files(@sources)
  lacks_database = tool.databases_named(@build.job, @build.generated()).any(name => {
    not contents.is_outside(name) and contents.namesakes(files, [name]).is_empty()
  })

  is_from_nothing = @passes.first() is some(first) and first.helpers.is_empty()
  lacks_database and is_from_nothing and @needs_pass()
}

// Call this in place of taking in such a run. The tool is tried again once LaTeX has settled.
pub fn Attempt.wait_for_database(edit self) {
  claim identical(@sources, old @sources) and identical(@build, old @build)

  @waits_for_database = true
}
