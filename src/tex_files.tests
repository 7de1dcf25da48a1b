import ./support/samples { names, version_of }

test "a recording has the thesis's own files however they're spelled, and others as they're spelled" {
  fls = """
    PWD /home/ann/thesis/.settle/thesis/work
    INPUT /usr/share/texmf/tex/latex/base/book.cls
    INPUT thesis.tex
    INPUT ./thesis.tex
    OUTPUT thesis.log
    INPUT chapters/../figures//nine points.pdf
    INPUT /home/ann/thesis/.settle/thesis/work/thesis.aux
    INPUT /home/ann/thesis/macros.tex
    INPUT /home/ann/thesis2/other.tex
    INPUT ../above.tex
    OUTPUT ./thesis.aux
    """
  expect parse_recording(fls, version_of([("macros.tex", ""), ("notes.txt", "")])) == Recording {
    inputs: names([
      "thesis.tex",
      "figures/nine points.pdf",
      "thesis.aux",
      "macros.tex",
      "/usr/share/texmf/tex/latex/base/book.cls",
      "/home/ann/thesis/macros.tex",
      "/home/ann/thesis2/other.tex",
      "../above.tex",
    ]),
    outputs: names(["thesis.log", "thesis.aux"]),
  }
}

test "a group may hold others, and escaped braces" {
  expect first_group(`{a{b}\}}{c}`) is some((group, rest)) and group == `a{b}\}` and rest == `{c}`
  expect first_group(each("", "a", `{a`, `{a\}`, `}{`)) is none
}

test "BibTeX sees citations, databases, its style and other .aux files" {
  aux = [
    `\relax`,
    `\citation{coxeter,hilbert}`,
    `\newlabel{thm:pappus}{{2.1}{9}}`,
    `\@input{./chapters/conics.aux}`,
    `\bibstyle{plain}`,
    `\bibdata{refs,./old/more.bib}`,
    `\bibcite{coxeter}{1}`,
  ].join("\n")
  expected: List<BibtexLine> = [
    :citation("coxeter,hilbert"),
    :chapter("chapters/conics.aux"),
    :style("plain.bst"),
    :databases(["refs.bib", "old/more.bib"]),
  ]
  expect bibtex_lines(aux) == expected
}

test "Biber's databases are those that its control file names" {
  bcf = """
    <bcf:bibdata section="0">
      <bcf:datasource type="file" datatype="bibtex" glob="false">./refs.bib</bcf:datasource>
      <bcf:datasource type="file" datatype="bibtex">q&amp;a.bib</bcf:datasource>
    </bcf:bibdata>
    """
  expect biber_databases(bcf).join(" ") == "refs.bib q&a.bib"
}

table Piece  | text: Str {
  open       | `{`
  close      | `}`
  escape     | `\`
  line_end   | "\n"
  bibdata    | `\bibdata`
  input      | "INPUT "
  up         | "../"
  datasource | "<bcf:datasource >"
  letter     | "é"
}

test "no damaged file has a chapter outside the folder, or an input there that passes for one inside" (
  pieces: List<Piece>,
  tail: List<u8>,
) {
  damaged = concat([pieces.map(piece => piece.text).join(""), tail])
  var found =
    parse_recording(damaged, Map()).inputs.keys().filter(name => not contents.is_outside(name))
  _ = biber_databases(damaged)  // A database may be anywhere, so this only has to return.
  for line in bibtex_lines(damaged) {
    if line is :chapter(name) { found.push(name) }
  }

  expect found.all(name => not name.starts_with("/") and not name.split('/').has(".."))
}
