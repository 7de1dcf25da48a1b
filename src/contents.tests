import ./support/samples { names, version_of }

fn footprint() -> Footprint {
  Footprint.new(version_of([("a.tex", "one"), ("notes", "two")]), names(["a.tex", "a.aux"]))
}

test "a file that wasn't read may change or disappear" {
  expect footprint().matches(version_of([("a.tex", "one"), ("notes", "two")]))
  expect footprint().matches(version_of([("a.tex", "one"), ("notes", "three")]))
  expect footprint().matches(version_of([("a.tex", "one")]))
}

test "a file that was read may neither change nor disappear" {
  expect not footprint().matches(version_of([("a.tex", "One"), ("notes", "two")]))
  expect not footprint().matches(version_of([("notes", "two")]))
}

test "a new file is a difference, whether or not the run made it and read it back" {
  expect not footprint().matches(version_of([("a.tex", "one"), (each("a.aux", "a.toc"), "")]))
}
