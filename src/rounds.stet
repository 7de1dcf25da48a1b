// The work on one version of the sources: a try, and if old helpers may have made it fail, another.
part of session

type Ending =
  | settled
  | failed(ToolFailure)
  | step_failed(StepFailure)
  | refused(Refusal)
  | cycle(Size)
  | out_of_passes
  | interrupted

// A round's last attempt, and the sources that decided its ending.
data Round { attempt: Attempt, ending: Ending, footprint: Footprint }

// What both tries of a round work from.
data Basis {
  snapshot: Listing,
  listed: Text,       // the text of the steps file
  spared: Set<Text>,  // the names of the file that the PDF is to be copied over
}

// An attempt that has ended.
data Try {
  attempt: Attempt,
  ending: Ending,
  names_read: Set<Text>,  // the files on which that ending depends
  had_helpers: Bool,      // when it began
}

// Makes one attempt on the present sources, or two, and chooses what the next round begins from.
fn Session.run_round(edit self) -> Round {
  // The first try begins from the build that was chosen, and the second from nothing.
  claim before Attempt.new(build, _, _, _) {
    identical(build, if Attempt.new called { Build.new((old @settings).job) } else { old @start })
  }

  claim before Session.pursue(_, pursued, _, _) {
    last Attempt.new returned made and identical(pursued, made)
  }

  claim if succeeds {
    last Session.pursue(_, pursued, _, _) returned ended
      and identical(result.attempt, pursued)
      and result.ending == ended
  }

  claim if succeeds and result.ending is :settled {
    result.attempt.build.is_settled(result.attempt.sources) and result.attempt.has_settled_steps()
  }

  // While the helper files are still changing, a tool's error may be due to an earlier version's.
  // So she's only told of it by a try that began with none.
  claim if succeeds
      and result.ending is :failed(ToolFailure { status: :exited(_), .. })
      and result.attempt.build.is_due(:latex, result.attempt.sources) {
    last Attempt.new returned begun and begun.build.helpers.is_empty()
  }

  // A build is remembered if it settled, and no other is, either here or on the disk.
  claim before Memory.save(_, build) {
    last Session.pursue(_, pursued, _, _) returned :settled and identical(build, pursued.build)
  }

  claim if succeeds {
    if result.ending is :settled {
      identical(@settled, result.attempt.build) and Memory.save returned _
    } else {
      identical(@settled, old @settled)
    }
  }

  // A save during the first try keeps the passes that finished. After any other ending, work goes
  // back to the settled build, since a second try lacks the .aux files that \includeonly needs.
  claim if succeeds {
    if result.ending is :interrupted and Session.pursue.calls.size == 1 {
      identical(@start, result.attempt.build)
    } else {
      identical(@start, @settled)
    }
  }

  // The footprint has each source that a settled build read, as it was in the attempt's version.
  claim if succeeds and result.ending is :settled {
    every name in result.attempt.build.names_read() {
      result.footprint.inputs.get(name) == result.attempt.sources.get(name)
    }
  }

  basis = @take_basis()
  var latest = @try_from(@start, basis)
  is_retried = @calls_for_second_try(latest, basis)
  if is_retried { latest = @try_again(latest, basis) }

  Try { attempt, ending, names_read, .. } = take latest
  if ending is :settled {
    // The footprint's claim is proved far sooner with this step.
    prove every name in attempt.build.names_read() { names_read.has(name) }
    @settled = attempt.build
    @memory.save(@settled)
    @last_made.retain((name, _) => attempt.build.made.has(name))
  }

  @start = if ending is :interrupted and not is_retried { attempt.build } else { @settled }

  // A pass that failed isn't taken in, but may have been the first to read a file outside the copy.
  version = if ending is :settled { attempt.sources } else { @with_outside(basis.snapshot.files) }
  Round { attempt, ending, footprint: Footprint.new(version, names_read) }
}

// Copies the sources into the work folder, and goes by what the copy has.
fn Session.take_basis(edit self) -> Basis {
  listing = @sources.scan()
  @lock.check()
  files = @workspace.fill(@sources, listing, Map())
  @sources.outside.begin_round(@start.names_read())
  snapshot = Listing { ..listing, files }
  listed = @read_steps(snapshot)
  Basis { snapshot, listed, spared: @sources.names_of_pdf_copy() }
}

fn Session.try_from(edit self, take build: Build, basis: Basis) -> Try {
  Basis { snapshot, listed, spared } = basis
  var attempt = Attempt.new(build, @with_outside(snapshot.files), @settings.max_passes, spared)
  had_helpers = not attempt.build.helpers.is_empty()
  ending = @pursue(edit attempt, snapshot, listed)
  names_read = @names_read(attempt, ending, listed)
  Try { attempt, ending, names_read, had_helpers }
}

// The helpers of a good version can break the next, as when a package that wrote in them is gone.
// Until LaTeX has settled, they can reach the steps and the other tools too, through what it writes
// for them. They aren't blamed for a run that was killed.
fn Session.calls_for_second_try(self, first: Try, basis: Basis) -> Bool {
  Try { attempt, ending, had_helpers, .. } = first
  if not had_helpers { return false }

  match ending {
    :failed(ToolFailure { tool, status }) =>
      status is :exited(_) and (tool is :latex or attempt.needs_pass())
    :step_failed(StepFailure { step, status, .. }) =>
      status is :exited(_) and step.stage is not :before_latex and attempt.needs_pass()
    :refused(_) => attempt.needs_pass() and not @is_refused_outright(basis.listed, attempt.sources)
    :settled | :cycle(_) | :out_of_passes | :interrupted => false
  }
}

// The second try begins from nothing. A save to a file that only the first read may mend it too.
fn Session.try_again(edit self, first: Try, basis: Basis) -> Try {
  say("That failed. Trying again without the old helper files.")
  var second = @try_from(Build.new(@settings.job), basis)
  second.names_read.add_all(first.names_read)

  lost = second.attempt.build.chapters_lost(@start)
  if second.ending is :settled and not lost.is_empty() {
    say("That lost these chapters' references, so typeset them again: {lost.join(", ")}")
  }

  second
}

fn Session.with_outside(self, files: Version) -> Version {
  contents.with_outside(files, @sources.outside.version)
}

// The files on which the ending depends, and so those in which an edit calls for a new attempt.
fn Session.names_read(edit self, attempt: Attempt, ending: Ending, listed: Str) -> Set<Text> {
  match ending {
    :settled => attempt.build.names_read()
    :failed(failure) => {
      var names = names_in_use(attempt, failure.tool, @files_opened(failure.tool, attempt))
      names.add_all(@latest_programs().sources_read(attempt.sources))
      names
    }
    :refused(_) => attempt.names_read().union(names_matched(listed, attempt.sources))
    :step_failed(_) | :cycle(_) | :out_of_passes | :interrupted => attempt.names_read()
  }
}

// Runs whatever the attempt calls for, until it ends. `listed` is the text of the steps file.
fn Session.pursue(edit self, edit attempt: Attempt, snapshot: Listing, listed: Str) -> Ending {
  claim if succeeds and result is :settled { attempt.build.is_settled(attempt.sources) }
  claim if succeeds and result is :settled { attempt.has_settled_steps() }
  claim if succeeds and result is :settled { attempt.awaits_nothing() }
  claim every name: Text {
    contents.is_outside(name) or attempt.sources.get(name) == (old attempt).sources.get(name)
  }

  // So the claims of `run_tool` cover every run of a tool.
  claim never uses Session.run_unless_saved except [Session.run_tool]
  claim never uses Runner.collect except [Session.run_tool]
  claim never uses Attempt.record_pass except [Session.run_tool]
  claim never uses Attempt.record_tool except [Session.run_tool]

  claim if old @runner.shell is none { Session.make never called }

  lines = permitted_lines(listed, @runner.shell is not none) catch refusal {
    return :refused(refusal)
  }

  if not (lines.is_empty() or @is_steps_file_whole(attempt.sources)) { return :interrupted }
  loop {
    // Only the sources outside the copy are added to on the way.
    invariant every name: Text {
      contents.is_outside(name) or attempt.sources.get(name) == (old attempt).sources.get(name)
    }

    @lock.check()
    attempt.follow(lines) catch refusal { return :refused(refusal) }
    ending: Ending? = match attempt.next_action() {
      :run(tool) => @run_tool(tool, edit attempt, snapshot)
      :make(step) => @make(step, edit attempt, snapshot)
      :settled if attempt.build.document() is not none => :settled
      :settled => :failed(ToolFailure { tool: :latex, status: :exited(0) })
      :cycle(first) => :cycle(first)
      :out_of_passes => :out_of_passes
    }

    if ending is some(ended) { return ended }
  }
}
