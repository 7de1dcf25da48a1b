// Makes attempts to settle the document, and tells the author how each one ended.
part copying, making, reporting, running, showing, watching

import cli
import exec
import io
import printf
import system
import tasks
import ./attempt { Attempt, MaxPasses }
import ./build { Build, Made, Output, has_run }
import ./contents { Content, Footprint, Version }
import ./flips
import ./lock { Lock }
import ./memory { Memory }
import ./outside { PassStart }
import ./planner { Recipe, Step }
import ./started_programs { Programs }
import ./runner { Runner, StepFailure, ToolFailure }
import ./saves { Saves }
import ./scanner { Listing }
import ./sources { Filter, Sources }
import ./steps { Line, Refusal }
import ./tex_files { Recording }
import ./tools { Tool }
import ./workspace { Workspace }

pub data Settings {
  job: Text,
  once: Bool,
  fresh: Bool,
  latex: Setting,
  shell: Setting?,
  max_passes: MaxPasses,
  ignored: List<Text>,
  pdf_copy: cli.File?,
}

pub table Verdict | exit_code: u8 {
  settled         | 0
  failed          | 1
  refused         | 2
  not_copied      | 2
  never_settles   | 3
}

// A signal has asked the program to end.
pub data Canceled {}

type Ending =
  | settled
  | failed(ToolFailure)
  | step_failed(StepFailure)
  | refused(Refusal)
  | cycle(Size)
  | out_of_passes
  | interrupted

// The work on one version of the sources: its last attempt, and the sources that decided the
// ending.
data Round { attempt: Attempt, ending: Ending, footprint: Footprint }

// A command that's removing .settle is taken to remove another file within this time.
const longest_gap_in_removal = 250ms

type Session {
  settings: Settings,
  lock: Lock,
  sources: Sources,
  saves: Saves,
  workspace: Workspace,
  runner: Runner,
  memory: Memory,
  settled: Build,  // the latest build that settled
  start: Build,    // the build from which the next round begins

  // What each step's last good run made, even if its attempt then failed.
  last_made: Map<Text, Made> = Map(),
}

// `state` is the folder that's kept for this document.
pub fn run(settings: Settings, state: Path) -> Verdict {
  Settings { job, latex, shell, ignored, .. } = settings
  lock = Lock.new(state)
  filter = Filter { job, ignored }
  work: Path = "{state}/work"
  memory = Memory { file: "{state}/settled", latex: "{latex}", ignored: filter.ignored_outside() }
  remembered = if settings.fresh { none } else { memory.load() }
  var settled = remembered else Build.new(job)
  saves = Saves.new(filter)
  var sources = Sources.new(filter, work, settings.pdf_copy?.path())
  if settings.pdf_copy is not none { set_copy_aside(edit sources, edit settled) }
  var session = Session {
    settings,
    lock,
    sources,
    saves,
    workspace: Workspace.new(work),
    runner: Runner { job, latex, shell, logs: state },
    memory,
    settled,
    start: settled,
  }

  loop {
    return session.run() catch io.Error(e) {
      if not is_from_removal(e) { fail e }

      // If she removes it again meanwhile, the next round finds that.
      session.restore_state() catch io.Error(again) {
        if not is_from_removal(again) { fail again }
      }

      say("Starting again, since {e.path} was removed.")
      session.saves.wait_for_quiet(() => false)
      continue
    }
  }
}

// A source that's missing is no failure, so this is a file of its own, unless her whole folder has
// gone. A save whose temporary file is removed fails as busy.
fn is_from_removal(failure: io.Error) -> Bool {
  failure.reason is :missing | :busy and failure.path != "."
}

// Puts back the lock and the memory, if she has removed them.
fn Session.restore_state(edit self) {
  claim @has_builds_of(old self)
  claim before Memory.save(_, build) { identical(build, old @settled) and Lock.retake returned _ }
  claim never uses files except [files.read, Lock.retake, Memory.save]

  if @lock.is_held() { return }
  @lock.retake()
  if @settled.document() is not none { @memory.save(@settled) }
}

fn Session.run(edit self) -> Verdict {
  claim before display(shown) {
    last Session.run_round returned round
      and identical(shown, round.attempt)
      and last Session.is_current(_, checked) returned true
      and identical(checked, round.footprint)
  }

  // A copy is only made of the document that has just been shown, and knows what that was made
  // from.
  claim never uses Session.save_copy except [Session.copy_document]
  claim before Session.copy_document(_, copied, inputs) {
    last Session.run_round returned round
      and identical(copied, round.attempt)
      and identical(inputs, round.footprint.inputs)
      and last display(shown) returned _
      and identical(shown, copied)
  }

  // There's no other way to start a tool, or to write a file.
  claim never uses programs except [Session.run_unless_saved, Session.make_unless_saved]
  claim never uses files except [
    files.read,
    display,
    Session.save_copy,
    Workspace.fill,
    Memory.save,
    Runner.run,
    Runner.run_step,
    Lock.retake,
  ]

  // Each round begins from the builds that the one before it left, and only a round saves a new
  // one.
  claim never uses Memory.save except [Session.run_round, Session.restore_state]
  claim before Session.run_round(now) {
    if Session.run_round called {
      last Session.run_round(left) returned _ and now.has_builds_of(left)
    } else {
      now.has_builds_of(old self)
    }
  }

  loop {
    Round { attempt, ending, footprint } = @run_round()
    if ending is not :interrupted and @is_current(footprint) {
      verdict = @conclude(attempt, ending, footprint)
      if @settings.once { return verdict }
      while @wait_idly(footprint, is_shown: ending is :settled) is :removal {
        @restore_state()
        if ending is :settled and @is_current(footprint) { display(attempt) }
      }
    } else {
      @saves.wait_for_quiet(() => false)
    }
  }
}

spec fn Session.has_builds_of(self, other: Session) -> Bool {
  identical(@settled, other.settled) and identical(@start, other.start)
}

// Makes one attempt on the present sources, or two, and chooses what the next round begins from.
fn Session.run_round(edit self) -> Round {
  // The first try begins from the build that was chosen, and the second from nothing.
  claim before Attempt.new(build, _, _, _) {
    identical(build, if Attempt.new called { Build.new((old @settings).job) } else { old @start })
  }

  claim before Session.pursue(_, pursued, _, _) {
    last Attempt.new returned made and identical(pursued, made)
  }

  claim if succeeds {
    last Session.pursue(_, pursued, _, _) returned ended
      and identical(result.attempt, pursued)
      and result.ending == ended
  }

  // While the helper files are still changing, a tool's error may be due to an earlier version's.
  // So she's only told of it by a try that began with none.
  claim if succeeds
      and result.ending is :failed(ToolFailure { status: :exited(_), .. })
      and result.attempt.build.is_due(:latex, result.attempt.sources) {
    last Attempt.new returned begun and begun.build.helpers.is_empty()
  }

  // A build is remembered if it settled, and no other is, either here or on the disk.
  claim before Memory.save(_, build) {
    last Session.pursue(_, pursued, _, _) returned :settled and identical(build, pursued.build)
  }

  claim if succeeds {
    if result.ending is :settled {
      identical(@settled, result.attempt.build) and Memory.save returned _
    } else {
      identical(@settled, old @settled)
    }
  }

  // A save during the first try keeps the passes that finished. After any other ending, work goes
  // back to the settled build, since a second try lacks the .aux files that \includeonly needs.
  claim if succeeds {
    if result.ending is :interrupted and Session.pursue.calls.size == 1 {
      identical(@start, result.attempt.build)
    } else {
      identical(@start, @settled)
    }
  }

  // The footprint has each source that a settled build read, as it was in the attempt's version.
  claim if succeeds and result.ending is :settled {
    every name in result.attempt.build.names_read() {
      result.footprint.inputs.get(name) == result.attempt.sources.get(name)
    }
  }

  snapshot = @take_snapshot()
  listed = @read_steps(snapshot)
  spared = @sources.names_of_pdf_copy()
  var attempt = Attempt.new(@start, @with_outside(snapshot.files), @settings.max_passes, spared)
  had_helpers = not attempt.build.helpers.is_empty()
  var ending = @pursue(edit attempt, snapshot, listed)
  var names_read = @names_read(attempt, ending, listed)

  // The helpers of a good version can break the next, as when a package that wrote in them is gone.
  // Until LaTeX has settled, they can reach the other tools too, through what it writes for them.
  is_retried = had_helpers and match ending {
    :failed(ToolFailure { tool, status: :exited(_) }) =>
      tool is :latex or attempt.build.is_due(:latex, attempt.sources)
    :step_failed(StepFailure { step, status: :exited(_), .. }) =>
      step.stage is not :before_latex and attempt.build.is_due(:latex, attempt.sources)
    :refused(_) => attempt.build.is_due(:latex, attempt.sources)
      and not @is_refused_outright(listed, attempt.sources)
    else => false
  }

  if is_retried {
    say("That failed. Trying again without the old helper files.")
    attempt = Attempt.new(
      Build.new(@settings.job),
      @with_outside(snapshot.files),
      @settings.max_passes,
      spared,
    )
    ending = @pursue(edit attempt, snapshot, listed)
    names_read.add_all(@names_read(attempt, ending, listed))

    lost = attempt.build.chapters_lost(@start)
    if ending is :settled and not lost.is_empty() {
      say("That lost these chapters' references, so typeset them again: {lost.join(", ")}")
    }
  }

  if ending is :settled {
    @settled = attempt.build
    @memory.save(@settled)
    @last_made.retain((name, _) => attempt.build.made.has(name))
  }

  @start = if ending is :interrupted and not is_retried { attempt.build } else { @settled }

  // A pass that failed isn't taken in, but may have been the first to read a file outside the copy.
  version = if ending is :settled { attempt.sources } else { @with_outside(snapshot.files) }
  Round { attempt, ending, footprint: Footprint.new(version, names_read) }
}

fn Session.with_outside(self, files: Version) -> Version {
  contents.with_outside(files, @sources.outside.version)
}

// The files on which the ending depends, and so those in which an edit calls for a new attempt.
fn Session.names_read(edit self, attempt: Attempt, ending: Ending, listed: Str) -> Set<Text> {
  match ending {
    :settled => attempt.build.names_read()
    :failed(failure) => {
      var names = names_in_use(attempt, failure.tool, @files_opened(failure.tool, attempt))
      names.add_all(@latest_programs().sources_read(attempt.sources))
      names
    }
    :refused(_) => attempt.names_read().union(names_matched(listed, attempt.sources))
    :step_failed(_) | :cycle(_) | :out_of_passes | :interrupted => attempt.names_read()
  }
}

// Copies the sources into the work folder, and returns what the copy has.
fn Session.take_snapshot(edit self) -> Listing {
  listing = @sources.scan()
  @lock.check()
  files = @workspace.fill(@sources, listing, Map())
  @sources.outside.begin_round(@start.names_read())
  Listing { ..listing, files }
}

// Runs whatever the attempt calls for, until it ends. `listed` is the text of the steps file.
fn Session.pursue(edit self, edit attempt: Attempt, snapshot: Listing, listed: Str) -> Ending {
  claim if succeeds and result is :settled { attempt.build.is_settled(attempt.sources) }
  claim if succeeds and result is :settled { attempt.has_settled_steps() }
  claim if succeeds and result is :settled { attempt.awaits_nothing() }
  claim every name: Text {
    contents.is_outside(name) or attempt.sources.get(name) == (old attempt).sources.get(name)
  }

  // So the claims of `run_tool` cover every run of a tool.
  claim never uses Session.run_unless_saved except [Session.run_tool]
  claim never uses Runner.collect except [Session.run_tool]
  claim never uses Attempt.record_pass except [Session.run_tool]
  claim never uses Attempt.record_tool except [Session.run_tool]

  claim if old @runner.shell is none { Session.make never called }

  lines = permitted_lines(listed, @runner.shell is not none) catch refusal {
    return :refused(refusal)
  }

  if not (lines.is_empty() or @is_steps_file_whole(attempt.sources)) { return :interrupted }
  loop {
    // Only the sources outside the copy are added to on the way.
    invariant every name: Text {
      contents.is_outside(name) or attempt.sources.get(name) == (old attempt).sources.get(name)
    }

    @lock.check()
    attempt.follow(lines) catch refusal { return :refused(refusal) }
    ending: Ending? = match attempt.next_action() {
      :run(tool) => @run_tool(tool, edit attempt, snapshot)
      :make(step) => @make(step, edit attempt, snapshot)
      :settled if attempt.build.document() is not none => :settled
      :settled => :failed(ToolFailure { tool: :latex, status: :exited(0) })
      :cycle(first) => :cycle(first)
      :out_of_passes => :out_of_passes
    }

    if ending is some(ended) { return ended }
  }
}

// A removal of .settle may spoil a pass well before it reaches the lock. But a started program may
// remove files too, so the pass counts if no more of them go and the lock is still there.
fn Session.wait_out_removal(edit self) {
  var lost = 0
  loop {
    latest = @workspace.count_lost()
    if latest <= lost { return }
    lost = latest
    @saves.wait(longest_gap_in_removal, () => false)
    @lock.check()
  }
}
