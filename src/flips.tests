import ./build { Build }
import ./support/samples { output_of, version_of }

// Describes the cycle of a document whose passes write each of these texts to one file.
fn cycle_of(name: Str, texts: [Str]) -> Text {
  var attempt = Attempt.new(Build.new("t"), version_of([("t.tex", "")]), 20)
  for number, text in texts {
    writes: List<(Str, Str)> = [(name, text), ("steady.aux", ""), ("unread", "{number}")]
    attempt.record_pass(output_of(attempt.build.helpers, ["t.tex", name, "steady.aux"], writes))
  }

  :cycle(first) = attempt.next_action() else panic("the texts repeat")
  describe(attempt, first, Map()).join("\n")
}

test "only the references that flip are named, with their values" {
  steady = `\newlabel{thm:euler}{{1.1}{2}}`
  nine = [steady, `\newlabel{thm:pappus}{{2.1}{9}{Pappus}{theorem.2.1}{}}`, `\bibcite{coxeter}{1}`]
  ten = [steady, `\newlabel{thm:pappus}{{2.1}{10}}`, `\bibcite{coxeter}{2}`, `\newlabel{x}{{}{3}}`]
  expect cycle_of("t.aux", [nine.join("\n"), ten.join("\n"), nine.join("\n")]) == """
      t.aux
        thm:pappus: 2.1 on page 9 -> 2.1 on page 10 -> 2.1 on page 9
        citation coxeter: 1 -> 2 -> 1
        x: undefined -> page 3 -> undefined
    """
}

test "a reference that keeps its number and page is shown whole" {
  first = [`\newlabel{a}{{1}{2}{figure.1}}`, `\newlabel{b}{{}{3}}`, `\newlabel{c}{one}`].join("\n")
  second = [`\newlabel{a}{{1}{2}{figure.2}}`, `\newlabel{b}{{}{4}}`, `\newlabel{c}{two}`].join("\n")
  expect cycle_of("t.aux", [first, second, first]).lines() == [
    "  t.aux",
    `    a: {1}{2}{figure.1} -> {1}{2}{figure.2} -> {1}{2}{figure.1}`,
    "    b: page 3 -> page 4 -> page 3",
    "    c: one -> two -> one",
  ]
}

test "a file that only changed on the way into the cycle isn't named" {
  var attempt = Attempt.new(Build.new("t"), version_of([("t.tex", "")]), 20)
  attempt.record_pass(output_of(Map(), ["t.tex"], [("t.aux", "a"), ("list", "old")]))
  writes: List<(Str, Str)> = [("t.aux", "b"), ("list", "new")]
  attempt.record_pass(output_of(attempt.build.helpers, ["t.tex", "t.aux"], writes))
  attempt.record_pass(
    output_of(attempt.build.helpers, ["t.tex", "t.aux", "list"], [("t.aux", "a")])
  )
  expect attempt.next_action() == :cycle(1)
  expect describe(attempt, 1, Map()).join("\n") == "  t.aux\n    line 1: a -> b -> a"
}

test "a file that keeps changing isn't named if it was only read on the way into the cycle" {
  var attempt = Attempt.new(Build.new("t"), version_of([("t.tex", "")]), 20)
  for number, aux in ["start", "a", "b", "a"] {
    reads: List<Str> = if number < 2 { ["t.tex", "t.aux", "time"] } else { ["t.tex", "t.aux"] }
    writes: List<(Str, Str)> = [("t.aux", aux), ("time", "{number}")]
    attempt.record_pass(output_of(attempt.build.helpers, reads, writes))
  }

  expect attempt.next_action() == :cycle(2)
  expect describe(attempt, 2, Map()).join("\n") == "  t.aux\n    line 1: a -> b -> a"
}

test "a file with no references shows the first line that flips" {
  expect cycle_of("t.toc", ["a\nb", "a\nc", "a", "a\nb"])
    == "  t.toc\n    line 2: b -> c -> (the end) -> b"
}

test "a file that comes and goes is named" {
  var attempt = Attempt.new(Build.new("t"), version_of([("t.tex", "")]), 20)
  attempt.record_pass(output_of(Map(), ["t.tex"], [("flag", "")]))
  attempt.record_pass(output_of(Map(), ["t.tex", "flag"], []))
  expect attempt.next_action() == :cycle(0)
  expect describe(attempt, 0, Map()).join("\n") == "  flag\n    missing -> there -> missing"
}

test "when the passes run out, a file that has just come or gone is named" {
  var attempt = Attempt.new(Build.new("t"), version_of([("t.tex", "")]), 2)
  attempt.record_pass(output_of(Map(), ["t.tex"], [("gone", "")]))
  attempt.record_pass(output_of(Map(), ["t.tex", "gone"], [("new", "")]))
  expect attempt.next_action() == :out_of_passes
  expect describe(attempt, 0, Map()).join("\n")
    == "  gone\n    missing -> there -> missing\n  new\n    missing -> missing -> there"
}
