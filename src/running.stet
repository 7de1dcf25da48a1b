// Runs LaTeX or one of the usual tools for an attempt.
part of session

// What came of a run that no save stopped.
type Outcome =
  | good(Output)
  | lacks_conversion  // A converter's note may have kept it from making a figure again.
  | lacks_database    // The tool failed for want of one, which a later pass may write.
  | failed(ToolFailure)

// Runs the tool once, and has the attempt take in what came of it. Returns an ending if the attempt
// can't go on.
fn Session.run_tool(edit self, tool: Tool, edit attempt: Attempt, snapshot: Listing) -> Ending? {
  proved require attempt.next_action() == :run(tool) and attempt.build.is_due(tool, attempt.sources)
  proved require tool is :latex or attempt.awaits_nothing()

  claim if succeeds and result is some(ending) { ending is :interrupted | :failed(_) }
  claim every name: Text {
    contents.is_outside(name) or attempt.sources.get(name) == (old attempt).sources.get(name)
  }

  // A pass begins in a folder that has just been filled with this attempt's version of the sources,
  // and with the helpers that it has taken in.
  claim before Session.run_unless_saved(_, next, current) {
    last Workspace.fill(_, _, _, given) returned filled
      and filled == contents.with_outside(current.sources, Map())
      and identical(given, next.helpers_to_give((old @settings).job, current.build.generated()))
      and Workspace.fill.calls.size > Session.run_unless_saved.calls.size
  }

  // Only what a successful pass left is ever taken in.
  claim before Attempt.record_pass(_, taken, _) {
    last Runner.collect returned left and identical(left, taken)
  }

  claim before Attempt.record_tool(_, _, taken, _) {
    last Runner.collect returned left and identical(left, taken)
  }

  claim before Runner.collect(_, judged, exit, _, _, _) {
    last Session.run_unless_saved(_, ran, _) returned some(ended)
      and ran == judged
      and ended == exit
  }

  helpers = tool.helpers_to_give(@settings.job, attempt.build.generated())
  copied = @workspace.fill(@sources, snapshot, helpers)
  if copied != contents.with_outside(attempt.sources, Map()) { return :interrupted }

  @lock.check()
  say("Running {@runner.program(tool)}")
  status = @run_unless_saved(tool, attempt) else return :interrupted
  match @judge(tool, status, attempt) {
    :good(output) if tool is :latex => attempt.record_pass(output, @sources.outside.version)
    :good(output) => attempt.record_tool(tool, output, @sources.outside.version)
    :lacks_conversion => attempt.drop_notes()
    :lacks_database => attempt.wait_for_database()
    :failed(failure) => return :failed(failure)
  }

  none
}

// A run that was killed says nothing about its files, so only one that exited may lack something.
fn Session.judge(edit self, tool: Tool, status: exec.ExitStatus, attempt: Attempt) -> Outcome {
  has_exited = status is :exited(_)
  if has_exited and tool is :latex and @lacks_conversion(attempt) { return :lacks_conversion }

  output = @runner.collect(
    tool,
    status,
    edit @workspace,
    attempt.sources,
    Set.of(attempt.build.made.keys()),
  ) catch ToolFailure(failure) {
    @wait_out_removal()
    if has_exited and attempt.may_yet_get_database(tool) { return :lacks_database }
    return :failed(failure)
  }

  @wait_out_removal()
  :good(output)
}

// Whether the pass that has just ended didn't write a lost file that a note puts at risk. LaTeX may
// then have failed, or gone on with her old file or with none.
fn Session.lacks_conversion(edit self, attempt: Attempt) -> Bool {
  at_risk = started_programs.conversions_at_risk(attempt.build, attempt.sources)
  not (at_risk.is_empty() or Set.of(@workspace.names_written()).has_all(at_risk))
}
