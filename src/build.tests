import ./support/samples { output_of, version_of }

fn sources(tex: Str = "1", bib: Str = "1", notes: Str = "1") -> Version {
  version_of([("t.tex", tex), ("refs.bib", bib), ("notes", notes)])
}

fn Build.due(self, version: Version) -> Text {
  Tool.all.filter(tool => @is_due(tool, version)).map(tool => tool.name).join(" ")
}

fn Build.helper_names(self) -> Text { @helpers.keys().sorted().join(" ") }

fn Build.typeset(edit self, reads: [Str], writes: [(Str, Str)]) {
  @record_pass(sources(), output_of(@helpers, reads, writes))
}

fn Build.typeset_all(edit self) {
  aux = [`\citation{a}`, `\bibdata{refs}`].join("\n")
  @typeset(["t.tex", "t.aux", "t.bbl", "t.ind"], [("t.aux", aux), ("t.idx", "circle")])
}

fn settled_build() -> Build {
  var build = Build.new("t")
  expect build.due(sources()) == "latex"
  build.typeset_all()
  expect build.due(sources()) == "latex bibtex makeindex"
  for tool in [Tool.bibtex, Tool.makeindex] {
    build.record_tool(tool, sources(), output_of(build.helpers, [], [], "made"))
  }

  expect build.due(sources()) == "latex"
  build.typeset_all()
  build
}

test "a tool is due only when a file that it reads differs" {
  build = settled_build()
  expect build.due(sources()) == ""
  expect build.due(sources(notes: "2")) == ""
  expect build.due(sources(tex: "2")) == "latex"
  expect build.due(sources(bib: "2")) == "bibtex"
}

test "LaTeX is due after BibTeX only if the bibliography came out differently" {
  var build = settled_build()
  build.record_tool(:bibtex, sources(bib: "2"), output_of(build.helpers, [], [], "made"))
  expect build.due(sources(bib: "2")) == ""
  build.record_tool(:bibtex, sources(bib: "3"), output_of(build.helpers, [], [], "other"))
  expect build.due(sources(bib: "3")) == "latex"
}

test "a bibliography and an index go when the document stops asking for them" {
  var build = settled_build()
  build.typeset(["t.tex", "t.aux", "t.bbl", "t.ind"], [("t.aux", "")])
  expect build.helper_names() == "t.aux" and build.due(sources()) == "latex"
}

test "a file that's written only once is dropped after an edit, unless it's an .aux file" {
  var build = Build.new("t")
  build.typeset(["t.tex"], [("t.toc", ""), ("chapter.aux", ""), ("figure.pdf", "")])
  build.typeset(["t.tex", "t.toc", "chapter.aux", "figure.pdf"], [("t.toc", "")])
  build.adapt_to(sources(notes: "2"))
  expect build.helper_names() == "chapter.aux figure.pdf t.toc"
  build.adapt_to(sources(tex: "2"))
  expect build.helper_names() == "chapter.aux t.toc"
}

test "a new source replaces a helper of the same name" {
  var build = Build.new("t")
  for _ in 0..2 { build.typeset(["t.tex", "data"], [("data", "generated")]) }
  with_data = version_of([("t.tex", "1"), ("data", "hers")])
  build.adapt_to(with_data)
  expect build.files(with_data) == with_data and build.due(with_data) == "latex"
}

test "a write-once file is dropped even if the edit comes just after the pass that wrote it" {
  var build = Build.new("t")
  build.typeset(["t.tex", "figure.pdf"], [("figure.pdf", "")])
  build.adapt_to(sources(tex: "2"))
  expect build.helper_names() == ""
}

test "a file that has changed was written, even if the recording doesn't say so" {
  var build = Build.new("t")
  for plot in ["circle", "conic"] {
    var output = output_of(build.helpers, ["t.tex"], [("plot", plot)])
    output.recording.outputs = Set()
    build.record_pass(sources(), output)
    expect build.helpers == output.helpers
  }

  expect build.names_renewed().has("plot")
}

test "a helper goes when a pass neither reads nor writes it" {
  var build = Build.new("t")
  build.typeset(["t.tex"], [("t.aux", ""), ("t.toc", "")])
  build.typeset(["t.tex", "t.aux"], [("t.aux", "")])
  expect build.helper_names() == "t.aux"
}
