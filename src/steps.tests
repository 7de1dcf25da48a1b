test "a line is cut at its first two colons, and keeps its number" {
  text = "# Glossary\r\n\r\n  # a : b : c\r\n./a.gls  a.glg:a.glo\tx/../a.ist : echo a:b # c\r\n"
  expect parse(text) == [
    Line {
      number: 4,
      outputs: ["a.gls", "a.glg"],
      inputs: ["a.glo", "a.ist"],
      command: "echo a:b # c",
    },
  ]
}

test "a line that breaks the form is refused" {
  line = each(
    "x",
    "x : a",
    " : a : true",
    "x : : true",
    "x : a : ",
    "../x : a : true",
    "/x : a : true",
    ". : a : true",
    "x : a b/../../c : true",
    "x : %.asy : true",
    "%.x y : %.asy : true",
    "%.x : %/%.a : true",
    "x : a : \u{0}",
  )
  expect parse("y : b : true\n{line}") fails Refusal { line: 2, .. }
}

test "any text is either refused or has only names below her folder" (outputs: Text, inputs: Text) {
  for line in parse("{outputs}:{inputs}:true") catch _ { [] } {
    for name in line.outputs + line.inputs {
      expect name.split('/').all(part => part is not "" | "." | "..")
    }
  }
}

test "a % matches any nonempty text without a slash" {
  [figure, overlapping, plain] =
    parse("% : fig/%.asy : true\n% : a%a : true\nx : a : true") else panic("there are three")
  expect figure.stem_in("fig/a b;c.asy") == "a b;c" and figure.stem_in("fig/%.asy") == "%"
  expect not figure.matches(each("fig/.asy", "fig/a/b.asy", "old/fig/a.asy", "fig/a.asy~"))
  expect overlapping.matches("aba") and not overlapping.matches(each("a", "aa"))
  expect plain.matches("a") and plain.stem_in("a") is none and not plain.matches("ab")
}
