import ./support/samples { names }

// The lines are separated by commas and have no commands. The files are separated by spaces.
fn plan_for(lines: Str, hers: Str, helpers: Str = "") -> List<Step> {
  text = lines.split(',').map(line => "{line} : true").join("\n")
  plan("t", steps.parse(text), names(hers.words().list()), names(helpers.words().list()))
}

fn made(lines: Str, hers: Str, helpers: Str = "") -> Text {
  plan_for(lines, hers, helpers).map(step => copy step.outputs[0]).join(" ")
}

test "a step applies while its first input exists, and comes after those that feed it" {
  expect made("z : y lost, y : x, x : a, w : lost a, v : w", "a") == "x y z"
  expect made("x : t.glo", "") == "" and made("x : t.glo", "", "t.glo") == "x"
}

test "a pattern gives a step for each source, helper and output that it matches" {
  planned = plan_for("%.pdf %/%.log : %.asy %.dat, c.asy : c", "a.asy c old/d.asy", "b.asy")
  expect planned.filter_map(step => copy step.stem) == ["a", "c", "b"]
  expect planned[0].outputs == ["a.pdf", "a/a.log"] and planned[0].inputs == ["a.asy", "a.dat"]
}

test "a pattern never matches what its own line made, even if she has a file of that name" {
  expect made("%-crop.pdf : %.pdf", "p.pdf {each("", "p-crop.pdf")}") == "p-crop.pdf"
  expect made("%.b : %.a, %-x.a : %.b", "p.a {each("", "p-x.a", "p.b p-x.a")}") == "p.b p-x.a"
  expect made("%-crop.pdf : %.pdf, all.pdf : list p-crop.pdf", "p.pdf list") == "p-crop.pdf all.pdf"
}

test "a step is as late as its latest input, even through other steps" {
  lines = "u : a t.bbl, v : a w, w : t.glo, x : a c.aux, y : a lost, z : y"
  expect plan_for(lines, "a", "t.glo").map(step => "{step.outputs[0]}{Int(step.stage)}").join(" ")
    == "y0 z0 w1 v1 x1 u2"
}

test "two steps with one output are refused" {
  expect made("x : a, y x : {each("b", "lost")}", "a b") fails Refusal { line: 2, .. }
  expect made("%.pdf : %.asy, %.pdf : %.svg", "a.asy b.svg") == "a.pdf b.pdf"
  expect made("%.pdf : %.asy, %.pdf : %.svg", "a.asy a.svg") fails Refusal { line: 2, .. }
}

test "a circle is refused" {
  lines = each("x : a y, y : b x", "x : y, y : x", "a : a", "%.a : %.a", "%.b : %.a, %.a : %.b")
  expect made(lines, "a b p.a") fails Refusal { line: 1, .. }
}

test "a reserved output is refused, even from a pattern" {
  extension = each("tex", "steps", "pdf", "aux")
  expect made(each("./t.{extension} : a", "%.{extension} : %.a"), "a t.a") fails Refusal {
    line: 1,
    ..,
  }
}

test "a % can't lead out of her folder" {
  expect made("%/x : a%", each("a..", "a.")) fails Refusal { line: 1, .. }
}

type File = a | b | c | d | e
data Rule { output: File, first: File, second: File }
type Rules = List<Rule> where 1 <= it.size <= 3

test "any lines that are accepted give just the steps that apply, each after its feeders" (
  rules: Rules,
) {
  text = rules.map(rule => "{rule.output.name} : {rule.first.name} {rule.second.name}").join(",")
  planned = plan_for(text, "a b", "c") catch _ { return }
  present = names(["a", "b", "c"]).union(Set.of(planned.map(step => copy step.outputs[0])))
  for at, rule in rules {
    expect planned.count(step => step.line == at + 1)
      == if present.has(rule.first.name) { 1 } else { 0 }
  }

  for at, step in planned {
    expect not planned[at..].any(later => step.inputs.has(later.outputs[0]))
  }
}
