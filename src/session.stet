// The loop: a round of work on her sources, its result, and a wait for her next save. It outlasts
// the removal of .settle. Each of the loop's jobs is in one of the parts.
part copying, making, reporting, rounds, running, showing, watching

import cli
import exec
import io
import printf
import system
import tasks
import ./attempt { Attempt, MaxPasses }
import ./build { Build, Made, Output, has_run }
import ./contents { Content, Footprint, Version }
import ./flips
import ./lock { Lock }
import ./memory { Memory }
import ./outside { PassStart }
import ./planner { Recipe, Step }
import ./runner { Runner, StepFailure, ToolFailure }
import ./saves { Saves }
import ./scanner { Listing }
import ./sources { Filter, Sources }
import ./started_programs { Programs }
import ./steps { Line, Refusal }
import ./tex_files { Recording }
import ./tools { Tool }
import ./workspace { Workspace }

pub data Settings {
  job: Text,
  once: Bool,
  fresh: Bool,
  latex: Setting,
  shell: Setting?,
  max_passes: MaxPasses,
  ignored: List<Text>,
  pdf_copy: cli.File?,
}

pub table Verdict | exit_code: u8 {
  settled         | 0
  failed          | 1
  refused         | 2
  not_copied      | 2
  never_settles   | 3
}

// A signal has asked the program to end.
pub data Canceled {}

// A command that's removing .settle is taken to remove another file within this time.
const longest_gap_in_removal = 250ms

type Session {
  settings: Settings,
  lock: Lock,
  sources: Sources,
  saves: Saves,
  workspace: Workspace,
  runner: Runner,
  memory: Memory,
  settled: Build,  // the latest build that settled
  start: Build,    // the build from which the next round begins

  // What each step's last good run made, even if its attempt then failed.
  last_made: Map<Text, Made> = Map(),
}

// `state` is the folder that's kept for this document.
pub fn run(settings: Settings, state: Path) -> Verdict {
  Settings { job, latex, shell, ignored, .. } = settings
  lock = Lock.new(state)
  filter = Filter { job, ignored }
  work: Path = "{state}/work"
  memory = Memory { file: "{state}/settled", latex: "{latex}", ignored: filter.ignored_outside() }
  remembered = if settings.fresh { none } else { memory.load() }
  var settled = remembered else Build.new(job)
  saves = Saves.new(filter)
  var sources = Sources.new(filter, work, settings.pdf_copy?.path())
  if settings.pdf_copy is not none { set_copy_aside(edit sources, edit settled) }
  var session = Session {
    settings,
    lock,
    sources,
    saves,
    workspace: Workspace.new(work),
    runner: Runner { job, latex, shell, logs: state },
    memory,
    settled,
    start: settled,
  }

  loop {
    return session.run() catch io.Error(e) {
      if not is_from_removal(e) { fail e }

      // If she removes it again meanwhile, the next round finds that.
      session.restore_state() catch io.Error(again) {
        if not is_from_removal(again) { fail again }
      }

      say("Starting again, since {e.path} was removed.")
      session.saves.wait_for_quiet(() => false)
      continue
    }
  }
}

// A source that's missing is no failure, so this is a file of its own, unless her whole folder has
// gone. A save whose temporary file is removed fails as busy.
fn is_from_removal(failure: io.Error) -> Bool {
  failure.reason is :missing | :busy and failure.path != "."
}

// Puts back the lock and the memory, if she has removed them.
fn Session.restore_state(edit self) {
  claim @has_builds_of(old self)
  claim before Memory.save(_, build) { identical(build, old @settled) and Lock.retake returned _ }
  claim never uses files except [files.read, Lock.retake, Memory.save]

  if @lock.is_held() { return }
  @lock.retake()
  if @settled.document() is not none { @memory.save(@settled) }
}

// A removal of .settle may spoil a pass well before it reaches the lock. But a started program may
// remove files too, so the pass counts if no more of them go and the lock is still there.
fn Session.wait_out_removal(edit self) {
  var lost = 0
  loop {
    latest = @workspace.count_lost()
    if latest <= lost { return }
    lost = latest
    @saves.wait(longest_gap_in_removal, () => false)
    @lock.check()
  }
}

fn Session.run(edit self) -> Verdict {
  claim before display(shown) {
    last Session.run_round returned round
      and identical(shown, round.attempt)
      and last Session.is_current(_, checked) returned true
      and identical(checked, round.footprint)
  }

  // A copy is only made of the document that has just been shown, and knows what that was made
  // from.
  claim never uses Session.save_copy except [Session.copy_document]
  claim before Session.copy_document(_, copied, inputs) {
    last Session.run_round returned round
      and identical(copied, round.attempt)
      and identical(inputs, round.footprint.inputs)
      and last display(shown) returned _
      and identical(shown, copied)
  }

  // There's no other way to start a tool, or to write a file.
  claim never uses programs except [Session.run_unless_saved, Session.make_unless_saved]
  claim never uses files except [
    files.read,
    display,
    Session.save_copy,
    Workspace.fill,
    Memory.save,
    Runner.run,
    Runner.run_step,
    Lock.retake,
  ]

  // Each round begins from the builds that the one before it left, and only a round saves a new
  // one.
  claim never uses Memory.save except [Session.run_round, Session.restore_state]
  claim before Session.run_round(now) {
    if Session.run_round called {
      last Session.run_round(left) returned _ and now.has_builds_of(left)
    } else {
      now.has_builds_of(old self)
    }
  }

  loop {
    Round { attempt, ending, footprint } = @run_round()
    if ending is not :interrupted and @is_current(footprint) {
      verdict = @conclude(attempt, ending, footprint)
      if @settings.once { return verdict }
      while @wait_idly(footprint, is_shown: ending is :settled) is :removal {
        @restore_state()
        if ending is :settled and @is_current(footprint) { display(attempt) }
      }
    } else {
      @saves.wait_for_quiet(() => false)
    }
  }
}

spec fn Session.has_builds_of(self, other: Session) -> Bool {
  identical(@settled, other.settled) and identical(@start, other.start)
}
