// An attempt to settle one version of the sources. It decides what to run next and when to stop,
// and knows nothing about processes or folders.
part dependencies, intake

import ./build { Build, Made, Output, has_run }
import ./contents { Content, Footprint, Version }
import ./passes { Pass, names_read_by }
import ./planner { Step }
import ./started_programs { Programs, has_differed }
import ./steps { Line }
import ./tools { Tool }
import ./write_once { WriteOnce }

pub type MaxPasses = Int where it >= 1

data StepRun { first_output: Text, tools_before: Size }

pub type Attempt {
  pub readonly sources: Version,
  pub readonly build: Build,
  pub readonly max_passes: MaxPasses,  // for each tool
  pub readonly passes: List<Pass> = [],
  pub readonly tools_run: List<Tool> = [],  // in order
  pub readonly plan: List<Step> = [],       // the steps that apply
  steps_run: List<StepRun> = [],

  // The files that an earlier version wrote, and that this one may turn out only to read.
  pub readonly inherited: Set<Text>,

  // The position after the last pass that read such a leftover. What led up to it can't happen
  // again, so it's no part of a cycle, even if this version goes on to write just the same file.
  pub readonly first_clean: Size = 0,

  programs: Programs,
  write_once: WriteOnce = WriteOnce.new(),

  // Whether a tool has failed for want of a database, which a later pass may write.
  waits_for_database: Bool = false,

  // The files that this attempt's LaTeX passes have written.
  written: ProofOnly<List<Text>> = proof_only([]),
}
  claim @first_clean <= @passes.size
  claim @write_once.first_counted <= @tools_run.size

  // A helper of LaTeX's only ever hides the version of her copy that it was written over.
  claim every name, _ in @build.helpers {
    @sources.get(name) == @build.overwritten.get(name)
      or tools.is_product_name(@build.job, name)
      or contents.is_outside(name)
  }

  // Whatever an edit leaves of an earlier version's files is noted from the start.
  claim if @passes.is_empty() {
    every name, _ in @build.helpers {
      if @build.is_renewed(name) {
        @inherited.has(name) or tools.is_product_name(@build.job, name)
      }
    }
  }

  // Any others are gone before LaTeX runs, apart from the bibliography and the index.
  claim if @passes.size > 0 or @build.is_due(:latex, @sources) {
    every name, helper in @build.helpers {
      @inherited.has(name)
        or @written.has(name)
        or is_her_copy(@sources, name, helper)
        or tools.is_product_name(@build.job, name)
    }
  }

  // Once it has run, the only ones that it hasn't written itself are the chapters' .aux files.
  claim if @passes.last() is some(latest) {
    every name, helper in @build.helpers {
      tools.chapter_files(@build.job, latest.helpers).has(name)
        or @written.has(name)
        or is_her_copy(@sources, name, helper)
        or tools.is_product_name(@build.job, name)
    }
  }

// The sources outside the copy may change during an attempt, but no helper is ever found there.
spec fn is_her_copy(sources: Version, name: Text, helper: Content) -> Bool {
  sources.get(name) == helper.digest or contents.is_outside(name)
}

pub type Action =
  | run(Tool)
  | make(Step)
  | settled
  | cycle(Size)  // LaTeX would see what it saw in the pass at this position
  | out_of_passes

// `spared` are the sources that no started program is taken to have read.
pub fn Attempt.new(
  take build: Build,
  take sources: Version,
  max_passes: MaxPasses,
  take spared: Set<Text> = Set(),
) -> Attempt {
  claim identical(result.sources, old sources) and result.max_passes == max_passes
  claim result.passes.is_empty() and result.tools_run.is_empty() and result.written.is_empty()
  claim if (old build).helpers.is_empty() { result.build.helpers.is_empty() }

  // Once she has changed, added or removed her copy, no helper hides that.
  claim every name, _ in result.build.helpers {
    result.sources.get(name) == (old build).overwritten.get(name)
  }

  // While she hasn't, work goes on from what LaTeX last rewrote, and from the .aux files.
  claim every name, helper in (old build).helpers {
    if result.sources.get(name) == (old build).overwritten.get(name)
        and (old build).is_renewed(name) {
      result.build.helpers.get(name)?.digest == helper.digest
    }
  }

  // So with nothing changed, a settled build leaves nothing to run.
  claim if (old build).is_settled(result.sources) and (old build).hides_no_edit(result.sources) {
    result.build.is_settled(result.sources)
  }

  inherited = build.names_renewed()
  build.adapt_to(sources)
  Attempt { sources, build, max_passes, inherited, programs: Programs.new(spared) }
}

// Finds the steps that now apply, and drops the outputs of any others. If a step or a tool is to
// read a file of LaTeX's that's lost, calls for a pass. Fails with a Refusal.
pub fn Attempt.follow(edit self, lines: [Line]) {
  claim identical(@sources, old @sources)
  claim if succeeds and lines.is_empty() { @plan.is_empty() }
  claim if succeeds { @has_only_planned_outputs() }
  claim if succeeds { @awaits_nothing() or @build.is_due(:latex, @sources) }

  loop {
    @plan = @build.plan(lines, @sources)
    outputs = planner.outputs_of(@plan)
    if not @build.made.all((name, _) => outputs.has(name)) {
      // A helper may go with them, and another step may have depended on that.
      @build.keep_outputs(@sources, outputs)
    } else if @awaits_nothing() or @needs_pass() {
      return
    } else {
      @build.call_for_lost(@build.names_awaited(@sources, @plan))
    }

    if @passes.is_empty() { @build.adapt_to(@sources) }
  }
}

pub fn Attempt.needs_pass(self) -> Bool { @build.is_due(:latex, @sources) }

// Whether the steps and the other tools would find each file of LaTeX's as its last pass left it.
pub fn Attempt.awaits_nothing(self) -> Bool { @build.names_awaited(@sources, @plan).is_empty() }

pub fn Attempt.next_action(self) -> Action {
  spec found = @build.files(@sources)
  spec counted = @tools_run[@write_once.first_counted..]
  claim (result is :settled)
    == (@build.is_settled(@sources) and every step in @plan { @is_done(step) })
  claim if result is :run(next) {
    @build.is_due(next, @sources) and counted.count(ran => ran == next) < @max_passes
  }

  // LaTeX is never run on files that an earlier clean pass has seen, unless write-once files have
  // been made again since, and only such files are called a cycle.
  claim if result is :run(:latex) {
    every at in @first_clean..@passes.size {
      not (@passes[at].footprint.matches(found) and @passes[at].has_same_program_inputs(found))
        or (@write_once.remakes.last() is some(remake) and at < remake)
    }
  }

  claim if result is :cycle(first) {
    @first_clean <= first < @passes.size and @passes[first].footprint.matches(found)
  }

  claim if result is :out_of_passes {
    any limited: Tool { counted.count(ran => ran == limited) >= @max_passes }
      or any step in @plan { @runs_of(step) >= @max_passes }
  }

  // No tool repeats its last run, unless what it made is gone.
  claim if result is :run(:latex) and @build.typesetting is some(last) {
    not last.footprint.matches(found)
  }

  claim if result is :run(next)
      and next is not :latex
      and @build.helpers.has(next.product(@build.job)) {
    @build.requests.get(next) != @build.request(next, @sources)
  }

  // While LaTeX has yet to make a lost file again, no tool is run without it.
  claim if result is :run(next) and @build.is_due(:latex, @sources) {
    next is :latex or @awaits_nothing()
  }

  // The harm to rule out is a finished document that was made from a file's old contents.
  claim if result is :settled {
    @build.typesetting is some(last) and every name, digest in last.footprint.inputs {
      if @build.made.get(name) is some(output) {
        output.content.digest == digest
      } else if @build.helpers.get(name) is some(helper) {
        helper.digest == digest
      } else {
        @sources.get(name) == digest
      }
    }
  }

  // Nor may it have a bibliography or an index that's missing, or was made from other inputs.
  claim if result is :settled {
    every other: Tool {
      if @build.request(other, @sources) is some(request) {
        @build.requests.get(other) == request and @build.helpers.has(other.product(@build.job))
      }
    }
  }

  // Nor may it have an output of another command, or one that was made from an input's old
  // contents.
  claim if result is :settled {
    every step in @plan {
      every name in step.outputs {
        @build.made.get(name) is some(output)
          and output.recipe.command == step.command
          and output.recipe.stem == step.stem
          and every input in step.inputs { output.recipe.inputs.get(input) == found.get(input) }
      }
    }
  }

  claim if result is :make(step) {
    @plan.has(step) and not @is_done(step) and @runs_of(step) < @max_passes
  }

  waiting = @next_tool()
  if @next_step() is some(step) and @goes_before(step, waiting) {
    return if @runs_of(step) < @max_passes { :make(step) } else { :out_of_passes }
  }

  tool = waiting else return :settled
  if tool is :latex {
    files = @build.files(@sources)
    for at in @first_clean..@passes.size {
      if @passes[at].footprint.matches(files) and @would_go_on_as(at, files) { return :cycle(at) }
    }
  }

  runs = @tools_run[@write_once.first_counted..].count(ran => ran == tool)
  if runs < @max_passes { :run(tool) } else { :out_of_passes }
}

// Whether a repeat of the pass at this position would be followed by the same passes too, which
// depends on what its programs would find in `files`. Once the write-once files have been made
// again, the same passes may end with them kept this time. So across that, only making them again
// from the same helpers is a cycle.
fn Attempt.would_go_on_as(self, at: Size, files: Version) -> Bool {
  if at >= @write_once.last_remake() { return @passes[at].has_same_program_inputs(files) }
  @write_once.repeats_remake(at, @passes, @build)
}

// After an edit or a leftover LaTeX goes first, since the other tools' requests may be out of date.
// It does too if it's to make a tool's or a step's input. Otherwise it goes last, so that one
// pass takes in all their work.
fn Attempt.is_latex_first(self) -> Bool {
  @passes.size == @first_clean or @waits_for_database or not @awaits_nothing()
}

fn Attempt.next_tool(self) -> Tool? {
  is_latex_due = @needs_pass()
  if is_latex_due and @is_latex_first() { return :latex }
  for tool in Tool.all {
    if tool is not :latex and @build.is_due(tool, @sources) { return tool }
  }

  if is_latex_due { :latex } else { none }
}

pub spec fn Attempt.has_only_planned_outputs(self) -> Bool {
  every name, _ in @build.made { planner.outputs_of(@plan).has(name) }
}

pub spec fn Attempt.has_settled_steps(self) -> Bool {
  @has_only_planned_outputs() and every step in @plan { @is_done(step) }
}

pub spec fn Attempt.is_done(self, step: Step) -> Bool {
  has_run(@build.made, step, step.recipe(@build.files(@sources)))
}

fn Attempt.next_step(self) -> Step? {
  claim (result is none) == every step in @plan { @is_done(step) }
  claim if result is some(step) { @plan.has(step) and not @is_done(step) }

  if @plan.is_empty() { return none }
  files = @build.files(@sources)
  copy @plan.first_where(step => not has_run(@build.made, step, step.recipe(files)))
}

fn Attempt.goes_before(self, step: Step, waiting: Tool?) -> Bool {
  tool = waiting else return true
  if tool is :latex { return step.stage is :before_latex or not @is_latex_first() }
  product = tool.product(@build.job)
  step.stage is not :after_usual_tools or @plan.any(other => other.outputs.has(product))
}

fn Attempt.runs_of(self, step: Step) -> Size {
  @steps_run.count(
    ran => ran.first_output == step.outputs[0] and ran.tools_before >= @write_once.first_counted
  )
}

// The names of the files that the build depends on, or that a pass has read from this position on.
pub fn Attempt.names_read(self, since: Size = 0) -> Set<Text> {
  var names = @build.names_read().union(names_read_by(@passes[since..]))
  for step in @plan { names.extend(step.inputs) }
  names.union(contents.names_absent(@sources))
}

// The names of the sources that a helper or a step's output has hidden at any point in this
// attempt.
pub fn Attempt.names_overwritten(self) -> List<Text> {
  @sources.keys().filter(name => {
    @build.helpers.has(name)
      or @build.made.has(name)
      or @passes.any(pass => pass.generated.has(name))
  })
}
