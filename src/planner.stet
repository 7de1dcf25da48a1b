// Works out from her lines which steps apply, and in what order. It goes by the files' names alone.
import graph
import ./contents { Version }
import ./sources
import ./steps { Line, Names, Refusal }
import ./tools { Tool }

// How soon a step's inputs are ready. The first is for a step that depends only on her sources.
pub type Stage = before_latex | after_latex | after_usual_tools

pub data Step {
  line: Int,
  outputs: Names,
  inputs: Names,
  command: Text,
  stem: Text?,  // what the line's % stands for
  stage: Stage = :before_latex,
}

// All that a step's run goes by. It isn't run again while this stays the same.
pub data Recipe { command: Text, stem: Text?, outputs: Set<Text>, inputs: Version }

pub fn Step.recipe(self, files: Version) -> Recipe {
  Recipe {
    command: @command,
    stem: @stem,
    outputs: Set.of(@outputs),
    inputs: contents.select(files, @inputs),
  }
}

// What's known of a step's output: when it can be made, and the lines that have a part in it.
data Origin { stage: Stage, lines: Set<Int> }

// The steps that apply among these files, by stage, and each after those that feed it.
pub fn plan(job: Str, lines: [Line], hers: Set<Text>, helpers: Set<Text>) -> List<Step> {
  files = hers.union(helpers)
  var planned = List<Step>(), origins = Map<Text, Origin>(), owners = Map<Text, Int>()
  for step in in_feeding_order(candidates(lines, files)) {
    first = step.inputs[0]
    applies = if origins.get(first) is some(origin) {
      not origin.lines.has(step.line)
    } else {
      files.has(first)
    }

    if applies or step.stem is none { check_names(job, step, edit owners) }
    if not applies { continue }

    made = origin_of(job, step, origins, helpers)
    for name in step.outputs { origins[name] = made }
    planned.push(Step { ..step, stage: made.stage })
  }

  planned.sorted_by(step => Int(step.stage))
}

pub fn outputs_of(planned: [Step]) -> Set<Text> {
  Set.of(planned.flat_map(step => copy step.outputs))
}

// The recipe for each of these outputs and for all that feeds them, with only her sources as
// inputs.
pub fn lineage(planned: [Step], outputs: [Text], hers: Version) -> Map<Text, Recipe> {
  hidden = outputs_of(planned)
  visible = hers.filter((name, _) => not hidden.has(name))
  var needed = Set.of(outputs), recipes = Map<Text, Recipe>()
  for step in reverse planned {
    if not step.outputs.any(name => needed.has(name)) { continue }
    needed.extend(step.inputs)
    for name in step.outputs { recipes[name] = step.recipe(visible) }
  }

  recipes
}

// Every step that may apply. A pattern may have matched a file that its own line turns out to hide.
fn candidates(lines: [Line], files: Set<Text>) -> List<Step> {
  var found = lines.filter(line => not line.is_pattern()).map(line => step_of(line, none))
  var matched = Set<(Int, Text)>()

  // Each name is kept with the lines that led to it, or a pattern could feed itself forever.
  var pending = Deque<(Text, List<Int>)>()
  for name in files { pending.push_back((name, [])) }
  while pending.pop_front() is some((name, makers)) {
    for line in lines {
      if line.matches(name) and not makers.has(line.number) and matched.add((line.number, name)) {
        step = step_of(line, line.stem_in(name))
        for output in step.outputs { pending.push_back((output, makers + [line.number])) }
        if line.is_pattern() { found.push(step) }
      }
    }
  }

  found.sorted_by(step => (step.line, step.inputs[0][..]))
}

fn step_of(line: Line, stem: Text?) -> Step {
  Step {
    line: line.number,
    outputs: line.outputs.map(name => name.replace("%", stem else "%")),
    inputs: line.inputs.map(name => name.replace("%", stem else "%")),
    command: line.command,
    stem,
  }
}

fn in_feeding_order(unordered: [Step]) -> List<Step> {
  var makers = Map<Text, List<Int>>()
  for at, step in unordered {
    for name in step.outputs { makers.get_or_insert(name, []).push(at) }
  }

  needs = graph.Graph.of(unordered, (edges, step) => {
    for name in step.inputs {
      if makers.get(name) is some(feeders) { edges.add_all(feeders) }
    }
  })

  order = needs.reverse_toposort() catch cycle {
    circle = cycle.nodes.map(at => copy unordered[at])
    names = circle.map(step => copy step.outputs[0]).join(", ")
    fail Refusal {
      line: circle[0].line,
      reason: "steps feed themselves in a circle, through {names}",
    }
  }

  order.map(at => copy unordered[at])
}

// `owners` has the line of each output so far.
fn check_names(job: Str, step: Step, edit owners: Map<Text, Int>) {
  line = step.line

  // A % may stand for . or ..
  for name in step.outputs + step.inputs {
    if steps.name_below(line, name) != name {
      fail Refusal { line, reason: "{name} isn't a plain path" }
    }
  }

  for name in step.outputs {
    if reserved_as(job, name) is some(role) {
      fail Refusal { line, reason: "{name} can't be an output, since it's {role}" }
    }

    if owners.get(name) is some(other) {
      fail Refusal { line, reason: "{name} is also the output of a step on line {other}" }
    }
  }

  for name in step.outputs { owners[name] = line }
}

fn reserved_as(job: Str, name: Str) -> Text? {
  if name == "{job}.tex" { return "the main file" }
  if name == steps.file_name(job) { return "the steps file" }
  if name == "{job}.pdf" { return "the PDF" }
  if name.ends_with(".aux") { "an .aux file" } else { none }
}

fn origin_of(job: Str, step: Step, origins: Map<Text, Origin>, helpers: Set<Text>) -> Origin {
  var made = Origin { stage: :before_latex, lines: Set.of([step.line]) }
  for name in step.inputs {
    if origins.get(name) is some(origin) { made.lines.add_all(origin.lines) }
    stage = origins.get(name)?.stage else stage_of_file(job, name, helpers)
    if Int(stage) > Int(made.stage) { made.stage = stage }
  }

  made
}

// For a file that no step makes. One that's missing counts as a source if it could be one.
fn stage_of_file(job: Str, name: Text, helpers: Set<Text>) -> Stage {
  if Tool.all.any(tool => tool.product(job) == name) { return :after_usual_tools }
  if helpers.has(name) or sources.is_generated(job, name) { :after_latex } else { :before_latex }
}
