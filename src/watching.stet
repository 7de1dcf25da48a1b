// Watches for her saves: while a tool or a step runs, before a result is shown, and while idle.
part of session

// What's running, and for a tool, how the files outside the copy stood when it began.
type Work = tool(Tool, PassStart) | step(Step)

// How watching the sources during that work ended.
type Watched = work_ended | spoiled(Text) | broke(io.Error)

// What ends an idle wait: a change in the sources, or the loss of the lock or the document.
type Wakening = change | removal

// The system doesn't report a change behind a link, so that's looked for this often.
const poll_interval = 1s

// Runs the tool. Stops it and returns none if a save makes it useless.
fn Session.run_unless_saved(edit self, tool: Tool, attempt: Attempt) -> exec.ExitStatus? {
  proved require attempt.next_action() == :run(tool)
  proved require tool is :latex or attempt.awaits_nothing()

  start = @sources.outside.pass_start()
  status = try @run_watched(:tool(tool, start), attempt)

  // A tool that reads her file by its full path may have seen a save that has only just come.
  saved = @find_save_spoiling_tool(tool, attempt, start) else return status
  say_starting_again(saved)
  none
}

// The same for a step. A run that has ended is kept whatever she has just saved, since its inputs
// were in the copy.
fn Session.make_unless_saved(edit self, step: Step, attempt: Attempt) -> exec.ExitStatus? {
  @run_watched(:step(step), attempt)
}

fn Session.run_watched(edit self, work: Work, attempt: Attempt) -> exec.ExitStatus? {
  (runner, folder) = (copy @runner, copy @workspace.folder)
  (watched, status) = tasks.race(
    () => @watch(work, attempt),
    () => match work {
      :tool(tool, _) => runner.run(tool, folder)
      :step(step) => runner.run_step(step, folder)
    },
  )

  if tasks.is_canceled() { fail Canceled {} }
  match watched {
    :work_ended => return status
    :spoiled(name) => say_starting_again(name)
    :broke(e) => fail e
  }

  none
}

// The wait is canceled when the work ends.
fn Session.watch(edit self, work: Work, attempt: Attempt) -> Watched {
  name = @wait_until_spoiled(work, attempt) catch e {
    return if tasks.is_canceled() { :work_ended } else { :broke(e) }
  }

  :spoiled(name)
}

// This polls as well, because a pass may go on to read a file that was saved earlier.
fn Session.wait_until_spoiled(edit self, work: Work, attempt: Attempt) -> Text {
  loop {
    @saves.wait(poll_interval, () => not @lock.is_held())
    saved = match work {
      :tool(tool, start) => @find_save_spoiling_tool(tool, attempt, start)
      :step(step) => @find_save_spoiling_step(step, attempt)
    }

    if saved is some(name) { return name }
  }
}

fn say_starting_again(saved: Str) {
  say("Starting again, since the sources have changed. One of them is {saved}")
}

// An attempt is spoiled by a new file, or a change to one that it depends on. Like those below,
// this returns the name of one such file.
fn Session.find_save_spoiling_attempt(edit self, attempt: Attempt) -> Text? {
  footprint = Footprint.new(attempt.sources, names_relied_on(attempt))
  footprint.find_change(@sources.scan(footprint.inputs.keys()).files)
}

// A tool's run is spoiled by all that spoils the attempt, and by a save to what it has opened
// since.
fn Session.find_save_spoiling_tool(
  edit self,
  tool: Tool,
  attempt: Attempt,
  start: PassStart,
) -> Text? {
  // A pass only goes on while there's no save that calls for another attempt, since it may never
  // end.
  claim if succeeds and result is none {
    last Sources.scan returned found
      and last names_in_use returned used
      and last Session.with_outside(_, given) returned begun
      and identical(given, attempt.sources)
      and every name in used {
        not begun.has(name) or found.files.get(name) == begun.get(name)
      }
      and every name, _ in found.files { attempt.sources.has(name) or contents.is_outside(name) }
  }

  @lock.check()
  opened = @files_opened(tool, attempt)
  @sources.outside.note(opened)
  footprint = Footprint.new(@with_outside(attempt.sources), names_in_use(attempt, tool, opened))
  latest = @sources.scan(footprint.inputs.keys()).files
  if footprint.find_change(latest) is some(name) { return name }

  whole_folder = Footprint.new(attempt.sources, contents.names_inside(attempt.sources))
  if whole_folder.find_change(latest) is some(name) and @latest_programs().has_written {
    return name
  }

  // The stamps come last, so they also vouch for the contents that have just been noted.
  @sources.outside.find_save(opened, start)
}

fn Session.find_save_spoiling_step(edit self, step: Step, attempt: Attempt) -> Text? {
  @lock.check()
  if step.stage is :before_latex { return @find_save_spoiling_early_step(step, attempt) }
  @find_save_spoiling_attempt(attempt)
}

// A step that depends only on her sources is spoiled just by a save that changes its recipe, or
// that of a step that feeds it. Stopping it for any other would only repeat it.
fn Session.find_save_spoiling_early_step(edit self, step: Step, attempt: Attempt) -> Text? {
  latest = @sources.scan().files
  steps_file = steps.file_name(@settings.job)
  file = @sources.open(steps_file) else return steps_file
  var listed = List<u8>()
  _ = scanner.read_pieces(file, piece => listed.extend(piece))
  plan = attempt.build.plan(steps.parse(system.decode_file_name(listed)), latest) catch _ {
    return steps_file
  }

  before = planner.lineage(attempt.plan, step.outputs, attempt.sources)
  after = planner.lineage(plan, step.outputs, latest)
  if after == before { return none }
  inputs = (before.values() + after.values()).flat_map(recipe => recipe.inputs.keys())
  copy (inputs.first_where(name => latest.get(name) != attempt.sources.get(name)) else steps_file)
}

// What the attempt has read, and the main file, which it may not have reached yet.
fn names_relied_on(attempt: Attempt) -> Set<Text> {
  var names = attempt.names_read()
  names.add("{attempt.build.job}.tex")
  names
}

// Those, along with what a tool that's running or has failed has read so far.
fn names_in_use(attempt: Attempt, tool: Tool, opened: Recording) -> Set<Text> {
  var names = names_relied_on(attempt).union(opened.inputs)
  if attempt.build.request(tool, attempt.sources) is some(request) { names.extend(request.keys()) }
  names
}

// The programs of the pass that's running or has failed, which the attempt hasn't taken in.
fn Session.latest_programs(edit self) -> Programs {
  var latest = Programs.new()
  latest.note_written(@runner.program_writes(edit @workspace))
  latest
}

// What a tool has opened so far. Only LaTeX says, and the others open what's named for them.
fn Session.files_opened(self, tool: Tool, attempt: Attempt) -> Recording {
  if tool is :latex {
    var recording = @runner.recording(@workspace.folder, attempt.sources) else Recording {}
    recording.inputs.add_all(attempt.build.inputs_of_replaced_tools())
    return recording
  }

  named = tool.files_named(@settings.job, attempt.build.generated())

  // A search path may lead past the copy, to her own file.
  sought = named.filter(name => not (contents.is_outside(name) or attempt.sources.has(name)))
  hers = contents.namesakes(attempt.sources, sought).map(name => "{io.real_path(".")}/{name}")
  Recording { inputs: Set.of(named + hers) }
}

// Whether the files that were read are still hers, and whole. One that's open for writing may be
// only the first part of a save, so this waits for it to change or be closed.
fn Session.is_current(edit self, footprint: Footprint) -> Bool {
  claim if succeeds {
    last Sources.scan returned found and result == footprint.matches(found.files)
  }

  claim if succeeds and result { last Sources.find_unfinished returned none }

  var has_said = false
  loop {
    @lock.check()
    unfinished = @sources.find_unfinished(footprint.inputs)
    if not footprint.matches(@sources.scan(footprint.inputs.keys()).files) { return false }
    name = unfinished else return true
    if not has_said {
      say("Waiting for {name}, which another program is still writing.")
    }

    has_said = true
    @saves.wait(poll_interval, () => not @lock.is_held())
  }
}

fn Session.wait_idly(edit self, footprint: Footprint, is_shown: Bool) -> Wakening {
  claim if succeeds {
    last Sources.scan returned found and (result is :change) != footprint.matches(found.files)
  }

  // It never sleeps on an edit that it has found, or for long if one could be made behind a link.
  claim before Saves.wait(_, limit, _) {
    last Sources.scan returned found
      and footprint.matches(found.files)
      and (limit <= 1s or not found.has_links)
  }

  names = footprint.inputs.keys().filter(name => contents.is_outside(name))
  before = contents.select(footprint.inputs, names)
  shown: Path? = if is_shown { document_path(@settings.job) } else { none }
  loop {
    listing = @sources.scan(names)
    if not footprint.matches(listing.files) { return :change }
    if is_removed(@lock, shown) { return :removal }
    limit = if listing.has_links { poll_interval } else { forever }
    @saves.wait(limit, () => @sources.outside.scan(names) != before or is_removed(@lock, shown))
  }
}

fn is_removed(lock: Lock, shown: Path?) -> Bool {
  not lock.is_held() or (shown is some(document) and not io.exists(document))
}
