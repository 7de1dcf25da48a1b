// Makes attempts to settle the document, and tells the author how each one ended.
import io
import printf
import system
import tasks
import ./attempt { Attempt, MaxPasses }
import ./build { Build }
import ./flips
import ./runner { Runner, ToolFailure }
import ./scanner { Listing }
import ./sources { Filter, Sources }
import ./workspace { Workspace }

pub data Settings { job: Text, latex: Setting, max_passes: MaxPasses, ignored: List<Text> }

pub table Verdict | exit_code: u8 {
  settled         | 0
  failed          | 1
  never_settles   | 3
}

// A signal has asked the program to end.
pub data Canceled {}

type Ending = settled | failed(ToolFailure) | cycle(Size) | out_of_passes | interrupted

type Session { settings: Settings, sources: Sources, workspace: Workspace, runner: Runner }

// `state` is the folder that's kept for this document.
pub fn run(settings: Settings, state: Path) -> Verdict {
  var session = Session {
    settings,
    sources: Sources.new(Filter { job: settings.job, ignored: settings.ignored }),
    workspace: Workspace.new("{state}/work"),
    runner: Runner {
      job: settings.job,
      latex: settings.latex,
      home: io.real_path("."),
      logs: state,
    },
  }

  session.run()
}

fn Session.run(edit self) -> Verdict {
  loop {
    snapshot = @take_snapshot()
    var attempt = Attempt.new(Build.new(@settings.job), snapshot.files, @settings.max_passes)
    ending = @pursue(edit attempt, snapshot)
    if @conclude(attempt, ending) is some(verdict) { return verdict }
  }
}

// Copies the sources into the work folder, and returns what the copy has.
fn Session.take_snapshot(edit self) -> Listing {
  listing = @sources.scan()
  Listing { ..listing, files: @workspace.fill(@sources, listing, Map()) }
}

fn Session.pursue(edit self, edit attempt: Attempt, snapshot: Listing) -> Ending {
  loop {
    tool = match attempt.next_step() {
      :run(next) => next
      :settled if attempt.build.document() is not none => return :settled
      :settled => return :failed(ToolFailure { tool: :latex, status: :exited(0) })
      :cycle(first) => return :cycle(first)
      :out_of_passes => return :out_of_passes
    }

    helpers = tool.helpers_to_give(@settings.job, attempt.build.helpers)
    if @workspace.fill(@sources, snapshot, helpers) != attempt.sources { return :interrupted }

    say("Running {@runner.program(tool)}")
    status = @runner.run(tool, @workspace.folder)
    if tasks.is_canceled() { fail Canceled {} }
    output = @runner.collect(
      tool,
      status,
      edit @workspace,
      attempt.sources,
    ) catch ToolFailure(failure) {
      return :failed(failure)
    }

    attempt.record(tool, output)
  }
}

// Shows the document or a report. Returns none if the attempt didn't get that far.
fn Session.conclude(self, attempt: Attempt, ending: Ending) -> Verdict? {
  job = @settings.job
  passes = attempt.passes.size
  (verdict, report): (Verdict, List<Text>) = match ending {
    :interrupted => return none
    :settled => {
      display(attempt)
      say("{job}.pdf is ready, after {passes.with_noun("pass", "passes")}.")
      return :settled
    }
    :failed(failure) => (:failed, @runner.explain(failure))
    :cycle(first) => {
      headline = "{job}.tex will never settle: pass {passes + 1} would repeat pass {first + 1}."
      (:never_settles, [headline] + flips.describe(attempt, first))
    }
    :out_of_passes => {
      headline = "{job}.tex is still changing after {passes.with_noun("pass", "passes")}."
      (:never_settles, [headline] + flips.describe(attempt, max(passes - 2, 0)))
    }
  }

  for line in report { say(line) }
  say("{job}.pdf was left as it was.")
  verdict
}

// A save replaces the file in one step, so a viewer never finds a part of the document.
fn display(attempt: Attempt) {
  document = attempt.build.document() else panic("an attempt that made no document has failed")
  io.save("./{attempt.build.job}.pdf", document.bytes.value)
}

// What the tools print, and the names of labels, may have any bytes in them.
fn say(line: Str) {
  Console.print(printf.replace_control_chars(line.replace("\t", " ")))
}
