import ./support/samples { output_of, version_of }
import ./steps

// Runs an attempt on a document whose passes each turn one .aux file into another.
fn run_to_end(edit attempt: Attempt, next_aux: fn(Str) -> Text) -> Action {
  loop {
    action = attempt.next_action()
    if action is not :run(_) { return action }
    expect action == :run(:latex)
    helpers = copy attempt.build.helpers
    aux = next_aux(helpers.get("t.aux")?.bytes.value.utf8_lossy() else "")
    attempt.record_pass(output_of(helpers, ["t.tex", "t.aux"], [("t.aux", aux)]))
  }
}

fn new_attempt(max_passes: MaxPasses = 20) -> Attempt {
  Attempt.new(Build.new("t"), version_of([("t.tex", "")]), max_passes)
}

table Page {
  one
  two
  three
  four
  five
}

// A page reference moves from page to page by a table. It ends either on a page that leads to
// itself, or in a loop.
test "an attempt stops at the first page that comes up twice" (first: Page, leads_to: [Page; 5]) {
  var visited: List<Page> = [first]
  while not visited.has(leads_to[Int(visited[visited.size - 1])]) {
    visited.push(leads_to[Int(visited[visited.size - 1])])
  }

  repeated = visited.find(leads_to[Int(visited[visited.size - 1])]) else panic("it was visited")
  var attempt = new_attempt()
  ending = run_to_end(edit attempt, aux => {
    copy (if Page.from_name(aux) is some(page) { leads_to[Int(page)] } else { first }).name
  })

  // The first pass finds no .aux file, and each of the others finds one of the pages.
  expect attempt.tools_run.size == visited.size + 1
  expect ending
    == if repeated == visited.size - 1 { Action.settled } else { Action.cycle(repeated + 1) }
}

test "a file that grows forever runs out of passes" {
  limit = each(1, 2, 20)
  var attempt = new_attempt(limit)
  expect run_to_end(edit attempt, aux => "{aux}+") == :out_of_passes
  expect attempt.tools_run.size == limit
}

test "a document may settle on its last allowed pass" {
  var attempt = new_attempt(2)
  expect run_to_end(edit attempt, _ => "page 1") == :settled
}

test "a file that nothing reads doesn't hide a cycle" {
  var attempt = new_attempt()
  for number, aux in ["a", "b", "a"] {
    writes: List<(Str, Str)> = [("t.aux", aux), ("time", "{number}")]
    attempt.record_pass(output_of(attempt.build.helpers, ["t.tex", "t.aux"], writes))
  }

  expect attempt.next_action() == :cycle(1)
}

test "LaTeX goes first after an edit, and then waits for the other tools" {
  var attempt = new_attempt()
  attempt.record_pass(output_of(Map(), ["t.tex"], [("t.idx", "circle")]))
  expect attempt.next_action() == :run(:makeindex)
  expect Attempt.new(attempt.build, version_of([("t.tex", "edited")]), 20).next_action()
    == :run(:latex)
}

// Returns what was run, and how it ended. Each pass writes the same helpers and reads just t.tex.
fn run_with_steps(edit attempt: Attempt, lines: Str, writes: [(Str, Str)] = []) -> Text {
  var ran = ""
  loop {
    attempt.follow(steps.parse(lines))
    match attempt.next_action() {
      :make(step) => {
        made = Made {
          content: Content.new([]),
          recipe: step.recipe(attempt.build.files(attempt.sources)),
        }

        attempt.record_step(step, Map.of(step.outputs, name => (copy name, made)))
        ran += "{step.outputs[0]} "
      }
      :run(tool) => {
        output = output_of(attempt.build.helpers, ["t.tex"], writes)
        if tool is :latex { attempt.record_pass(output) } else { attempt.record_tool(tool, output) }
        ran += "{tool.name} "
      }
      :settled => return ran + "settled"
      :cycle(_) | :out_of_passes => return ran + "unsettled"
    }
  }
}

test "steps run before LaTeX, before the usual tools or after them, as their inputs need" {
  var attempt = new_attempt()
  lines = "last : t.ind : true\nt.mst : t.idx : true\nfirst : t.tex : true"
  expect run_with_steps(edit attempt, lines, [("t.idx", "")])
    == "first latex t.mst makeindex last latex settled"
}

test "a step takes the place of the usual tool, whatever it waits for" {
  var attempt = new_attempt()
  lines = "t.ind : t.idx {each("", "t.bbl")} : true"
  expect run_with_steps(edit attempt, lines, [("t.idx", "")]) == "latex t.ind latex settled"
}

test "each step has its own count of runs" {
  var attempt = new_attempt(1)
  expect run_with_steps(edit attempt, "a : t.tex : true\nb : a : true") == "a b latex settled"
}

test "an output goes with its line, and so does all that was made from it" {
  var first = new_attempt()
  expect run_with_steps(edit first, "x : t.ind : true\nt.idx : t.tex : true")
    == "t.idx latex makeindex x latex settled"
  var second = Attempt.new(first.build, first.sources, 20)
  expect run_with_steps(edit second, "x : t.ind : true") == "settled"
  expect second.build.generated().is_empty()
}

test "a step runs again for another command or output, but not for another place or order" {
  var first = new_attempt()
  _ = run_with_steps(edit first, "a b : t.tex : true")
  (lines, ran) = each(
    ("\nb a : t.tex missing : true", "settled"),
    ("a b : t.tex : false", "a settled"),
    ("a : t.tex : true", "a settled"),
  )
  var second = Attempt.new(first.build, first.sources, 20)
  expect run_with_steps(edit second, lines) == ran
}
