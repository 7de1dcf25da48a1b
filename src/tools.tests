import ./support/samples { contents_of, version_of }

const sources: List<(Str, Str)> = [("refs.bib", "a"), ("other.bib", "b"), ("house.bst", "c")]

fn request_of(tool: Tool, helpers: [(Str, Str)]) -> Version? {
  tool.request("t", contents_of(helpers), version_of(sources + helpers))
}

fn names_read(tool: Tool, helpers: [(Str, Str)]) -> Text? {
  (try request_of(tool, helpers)).keys().sorted().join(" ")
}

fn main_aux() -> Text {
  [`\@input{c.aux}`, `\bibstyle{house}`, `\bibdata{refs}`].join("\n")
}

fn bibtex_request_with(chapter: [Str]) -> Version? {
  request_of(:bibtex, [("t.aux", main_aux()), ("c.aux", chapter.join("\n"))])
}

test "a document that asks for no tool gets none" {
  expect request_of(each(Tool.all), [("t.aux", `\relax`)]) is none
}

test "BibTeX isn't needed until there's a citation and a database" {
  expect bibtex_request_with([]) is none
  expect request_of(:bibtex, [("t.aux", `\citation{a}`)]) is none
  expect names_read(:bibtex, [("t.aux", main_aux()), ("c.aux", `\citation{a}`)])
    == "house.bst refs.bib t.aux"
}

test "BibTeX's request changes with the citations and their order, and not with page numbers" {
  request = bibtex_request_with([`\citation{a}`, `\citation{b}`])
  expect request == bibtex_request_with([`\citation{a}`, `\newlabel{x}{{1}{2}}`, `\citation{b}`])
  expect request != bibtex_request_with([`\citation{b}`, `\citation{a}`])
  expect request != bibtex_request_with([`\citation{a}`])
}

test "a chapter's citations come at the point where it's included" {
  helpers = contents_of([
    ("t.aux", [`\citation{a}`, `\@input{c.aux}`, `\citation{c}`].join("\n")),
    ("c.aux", `\citation{b}`),
  ])
  expected: List<BibtexLine> = [
    :chapter("t.aux"),
    :citation("a"),
    :chapter("c.aux"),
    :citation("b"),
    :citation("c"),
  ]
  expect bibtex_lines("t", helpers) == expected
}

test "an .aux file that includes itself is read once" {
  expect bibtex_request_with([`\@input{c.aux}`, `\@input{t.aux}`, `\citation{a}`]) is not none
}

test "only BibTeX gets an empty file for a chapter that has never been typeset" {
  helpers = contents_of([("t.aux", main_aux())])
  expect Tool.bibtex.helpers_to_give("t", helpers)
    == contents_of([("t.aux", main_aux()), ("c.aux", "")])
  expect Tool.latex.helpers_to_give("t", helpers) == helpers
}

test "Biber reads the databases that are named, or any of them for a pattern" {
  expect names_read(:biber, [("t.bcf", "<bcf:datasource >refs.bib<")]) == "refs.bib t.bcf"
  pattern = each("*.bib", "ref?.bib", "[or]efs.bib", `{other,refs}.bib`)
  expect names_read(:biber, [("t.bcf", "<bcf:datasource >{pattern}<")])
    == "other.bib refs.bib t.bcf"
}

test "a style is named for BibTeX, but isn't one of its databases" {
  helpers = contents_of([("t.aux", main_aux())])
  expect Tool.bibtex.files_named("t", helpers) == ["house.bst", "refs.bib"]
  expect Tool.bibtex.databases_named("t", helpers) == ["refs.bib"]
}

test "MakeIndex reads the entries, and a style that's named after the document" {
  expect names_read(:makeindex, [("t.idx", "")]) == "t.idx"
  expect names_read(:makeindex, [("t.idx", ""), ("t.mst", "")]) == "t.idx t.mst"
}
