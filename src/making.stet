// Runs her own steps.
part of session

// The text of the steps file. Call this before any tool has had the copy.
fn Session.read_steps(self, snapshot: Listing) -> Text {
  name = steps.file_name(@settings.job)
  if not snapshot.files.has(name) { return "" }
  system.decode_file_name(io.read("{@workspace.folder}/{name}"))
}

// Half of a command could do anything.
fn Session.is_steps_file_whole(edit self, sources: Version) -> Bool {
  @is_current(Footprint.new(sources, Set.of([steps.file_name(@settings.job)])))
}

fn permitted_lines(listed: Str, has_shell: Bool) -> List<Line> {
  claim if succeeds and not has_shell { result.is_empty() }

  lines = steps.parse(listed)
  if lines.first() is some(first) and not has_shell {
    fail Refusal { line: first.number, reason: "steps only run if you allow them, with --shell sh" }
  }

  lines
}

// Takes in a step's outputs, and only runs it if no earlier attempt has left them. Returns an
// ending if the attempt can't go on.
fn Session.make(edit self, step: Step, edit attempt: Attempt, snapshot: Listing) -> Ending? {
  claim identical(attempt.sources, (old attempt).sources)
  claim if succeeds and result is some(ending) { ending is :interrupted | :step_failed(_) }

  // A step doesn't repeat the last good run that's kept, and isn't given its old outputs.
  claim before Session.make_unless_saved(_, started, current) {
    not has_run(old @last_made, started, started.recipe(current.build.files(current.sources)))
  }

  claim before Workspace.fill(_, _, hers, helpers) {
    every name in step.outputs { not (hers.files.has(name) or helpers.has(name)) }
  }

  // All that's taken in from a run is what was collected from it.
  claim before build.made_by(_, taken) {
    if Session.make_unless_saved called {
      last runner.collect_step(_, exit, _) returned collected
        and identical(collected, taken)
        and last Session.make_unless_saved returned some(ended)
        and ended == exit
    }
  }

  recipe = step.recipe(attempt.build.files(attempt.sources))
  if (outputs_in(@last_made, step, recipe) else outputs_in(@settled.made, step, recipe))
      is some(kept) {
    attempt.record_step(step, build.made_by(recipe, kept))
    return none
  }

  var given = attempt.build.generated()
  given.retain((name, _) => not step.outputs.has(name))
  wanted = workspace.with_room_for(step.outputs, snapshot, given)
  if @workspace.fill(@sources, wanted, given) != wanted.files { return :interrupted }

  @lock.check()
  say("Making {step.outputs[0]}")
  status = @make_unless_saved(step, attempt) else return :interrupted
  @wait_out_removal()
  left = runner.collect_step(step, status, @workspace) catch StepFailure(failure) {
    return :step_failed(failure)
  }

  @lock.check()
  made = build.made_by(recipe, left)
  for name, output in made { @last_made[name] = output }
  attempt.record_step(step, made)
  saved = try @find_save_spoiling_attempt(attempt)
  say_starting_again(saved)
  :interrupted
}

fn outputs_in(made: Map<Text, Made>, step: Step, recipe: Recipe) -> Map<Text, Content>? {
  if not has_run(made, step, recipe) { return none }
  Map.of(step.outputs, name => (copy name, copy (made.get(name) else panic("it has run")).content))
}

// The sources that give steps. Removing one of them may end a refusal.
fn names_matched(listed: Str, sources: Version) -> Set<Text> {
  lines = steps.parse(listed) catch _ { return Set() }
  Set.of(sources.keys().filter(name => lines.any(line => line.matches(name))))
}

// Whether the steps are refused even with no helper files.
fn Session.is_refused_outright(self, listed: Str, sources: Version) -> Bool {
  _ = Build.new(@settings.job)
      .plan(permitted_lines(listed, @runner.shell is not none), sources) catch _ {
    return true
  }

  false
}
