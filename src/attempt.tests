import ./helpers { output_of, version_of }

// Runs an attempt on a document whose passes each turn one .aux file into another.
fn run_to_end(edit attempt: Attempt, next_aux: fn(Str) -> Text) -> Action {
  loop {
    action = attempt.next_action()
    if action is not :run(_) { return action }
    expect action == :run(:latex)
    helpers = copy attempt.build.helpers
    aux = next_aux(helpers.get("t.aux")?.bytes.value.utf8_lossy() else "")
    attempt.record(:latex, output_of(helpers, ["t.tex", "t.aux"], [("t.aux", aux)]))
  }
}

fn new_attempt(max_passes: MaxPasses = 20) -> Attempt {
  Attempt.new(Build.new("t"), version_of([("t.tex", "")]), max_passes)
}

table Page {
  one
  two
  three
  four
  five
}

// A page reference moves from page to page by a table. It ends either on a page that leads to
// itself, or in a loop.
test "it stops at the first page that comes up twice" (first: Page, leads_to: [Page; 5]) {
  var visited: List<Page> = [first]
  while not visited.has(leads_to[Int(visited[visited.size - 1])]) {
    visited.push(leads_to[Int(visited[visited.size - 1])])
  }

  repeated = visited.find(leads_to[Int(visited[visited.size - 1])]) else panic("it was visited")
  var attempt = new_attempt()
  ending = run_to_end(edit attempt, aux => {
    copy (if Page.from_name(aux) is some(page) { leads_to[Int(page)] } else { first }).name
  })

  // The first pass finds no .aux file, and each of the others finds one of the pages.
  expect attempt.tools_run.size == visited.size + 1
  expect ending
    == if repeated == visited.size - 1 { Action.settled } else { Action.cycle(repeated + 1) }
}

test "a file that grows forever runs out of passes" {
  limit = each(1, 2, 20)
  var attempt = new_attempt(limit)
  expect run_to_end(edit attempt, aux => "{aux}+") == :out_of_passes
  expect attempt.tools_run.size == limit
}

test "a document may settle on its last allowed pass" {
  var attempt = new_attempt(2)
  expect run_to_end(edit attempt, _ => "page 1") == :settled
}

test "a file that nothing reads doesn't hide a cycle" {
  var attempt = new_attempt()
  for number, aux in ["a", "b", "a"] {
    writes: List<(Str, Str)> = [("t.aux", aux), ("time", "{number}")]
    attempt.record(:latex, output_of(attempt.build.helpers, ["t.tex", "t.aux"], writes))
  }

  expect attempt.next_action() == :cycle(1)
}

test "LaTeX goes first after an edit, and then waits for the other tools" {
  var attempt = new_attempt()
  attempt.record(:latex, output_of(Map(), ["t.tex"], [("t.idx", "circle")]))
  expect attempt.next_action() == :run(:makeindex)
  expect Attempt.new(attempt.build, version_of([("t.tex", "edited")]), 20).next_action()
    == :run(:latex)
}
