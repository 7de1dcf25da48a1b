// The real main, when a file such as a figure is only made if it's missing.
import server/scenarios { start_command, wait }
import ../support/scene {
  expect_restart_to_run_nothing, figures_made, pdf, run_once, save, stop, tools_after, tools_run,
  with_thesis,
}

with scenarios

test "a figure cites what the text does, and is only made twice if that has moved" {
  thesis = `\figure{f=a} \label{a} \pageref{a}`
  with_thesis(thesis, () => {
    expect run_once().exit_code == 0 and pdf() == "f:1 page 1" and figures_made() == "f f"
    save("thesis.tex", "\\newpage {thesis}")
    expect run_once().exit_code == 0 and pdf() == "f:2 page 2" and figures_made() == "f f"
    expect_restart_to_run_nothing()
    save("thesis.tex", "\\newpage {thesis} Word")
    expect run_once().exit_code == 0 and pdf() == "f:2 page 2 Word" and figures_made() == "f"
  })
}

type Label = a | b

// A tall figure takes a page, except in the pass that makes it.
data Figure { shows: Label, is_tall: Bool, has_time: Bool }
data Draft { has_preface: Bool, figures: List<Figure> } where figures.size <= 3
type Drafts = List<Draft> where it.size <= 3

fn Draft.text(self) -> Text {
  var text = if @has_preface { `\newpage \label{a}` } else { `\label{a}` }
  for at, figure in @figures {
    if figure.is_tall { text += " \\breakifthere\{f{at}}" }
    text += " \\{if figure.has_time { "timed" } else { "" }}figure\{f{at}={figure.shows.name}}"
  }

  text + ` \label{b} \pageref{b}`
}

fn Draft.page_of(self, label: Label) -> Int {
  first = if @has_preface { 2 } else { 1 }
  if label is :a { first } else { first + @figures.count(figure => figure.is_tall) }
}

fn Draft.printed(self) -> Text {
  List.filled_by(@figures.size, at => "f{at}:{@page_of(@figures[at].shows)} ").join("")
    + "page {@page_of(:b)}"
}

fn pdf_without_times() -> Text {
  (pdf() else "").split(' ').map(word => word.cut('@').0).join(" ")
}

test "every figure cites the final page, whatever came before and whatever the figures move" (
  drafts: Drafts,
) {
  set_time_limit(120s)
  with_thesis("", () => {
    for draft in drafts {
      save("thesis.tex", draft.text())
      expect run_once().exit_code == 0 and pdf_without_times() == draft.printed()
      expect figures_made().words().count() <= 2 * draft.figures.size
      expect_restart_to_run_nothing()

      save("thesis.tex", "{draft.text()} Word")
      expect run_once().exit_code == 0 and pdf_without_times() == "{draft.printed()} Word"
      expect figures_made().words().count() == draft.figures.size
    }
  })
}

test "making a figure again doesn't use up the passes of a thesis that settles within the limit" {
  figure = each(`\figure{f=a}`, `\timedfigure{f=a}`)
  with_thesis(`\breakifthere{f} ` + figure + ` \label{a} \pageref{a}`, () => {
    expect run_once("--max-passes 2").exit_code == 3
    expect run_once("--max-passes 3").exit_code == 0 and pdf_without_times() == "f:2 page 2"
  })
}

test "a reference that its own figure keeps flipping is reported" {
  with_thesis(`Text \breakiffigurefirst{f} \figure{f=a} \label{a}`, () => {
    result = run_once()
    expect result.exit_code == 3 and pdf() is none
    expect result.stdout.contains("will never settle: pass 8 would repeat pass 3.")
    expect result.stdout.contains("a: page 1 -> page 1 -> page 2 -> page 2 -> page 1")
  })
}

test "a reference that its own figure keeps moving on is given up on at the limit" {
  with_thesis(`Text \breakbyfigure{f} \figure{f=a} \label{a}`, () => {
    expect run_once().exit_code == 3 and pdf() is none and tools_run().words().count() == 20
  })
}

test "a figure isn't made twice for a plot, a log with the time or files of its own" {
  beside =
    each(`\plot{refs.bib} \peek{plot.table}`, `\writetime{run.log}`, `\inputunless{g=drawing.tex}`)
  with_thesis("", () => {
    save("drawing.tex", `\writetime{g} \writetime{g.scratch}`)
    for word in ["One", "Two", "Three"] {
      save("thesis.tex", "{word} {beside} " + `\figure{f=a} \label{a}`)
      expect run_once().exit_code == 0 and pdf() == "{word} f:1"
      expect figures_made() == if word == "One" { "f f" } else { "f" }
    }
  })
}

test "programs may make a write-once file from a helper and use it, with LaTeX reading neither" {
  with_thesis("", () => {
    for number in ["3.1", "3.2"] {
      thesis = `\copyifmissing{f=numbers} \plot{f} \input{plot.table} \write{numbers=N}`
      save("thesis.tex", thesis.replace("N", number))
      expect run_once().exit_code == 0 and pdf() == number
      expect_restart_to_run_nothing()
    }
  })
}

test "a file that's made from a stale figure goes with it" {
  with_thesis(
    `\inputifthere{next} \figure{f=a} \label{a} \inputifthere{g}`
      + ` \writeifmissing{next=\copyifmissing{g=f}}`,
    () => { expect run_once().exit_code == 0 and pdf() == "f:1 f:1" },
  )
}

test "a save that stops any of the passes, and is then undone, doesn't leave the old figure" {
  thesis = `\figure{f=a} \label{a} \pageref{a}`
  with_thesis(thesis, () => {
    _ = start_command("thesis.tex")
    wait(3s)
    save("thesis.tex", "\\slow \\newpage {thesis}")
    wait(5s + 10s * each(0..4))
    save("thesis.tex", `\loop`)
    wait(1s)
    save("thesis.tex", "\\slow \\newpage {thesis}")
    wait(1m)
    expect pdf() == "f:2 page 2"
  })
}

test "a file that's written only when it's missing is made once after each edit" {
  with_thesis(`\writeifmissing{figure=one} \input{figure}`, () => {
    expect run_once().exit_code == 0 and tools_run() == "pdflatex pdflatex pdflatex pdflatex"
    expect pdf() == "one"
    expect_restart_to_run_nothing()
    save("thesis.tex", `\writeifmissing{figure=two} \input{figure}`)
    expect run_once().exit_code == 0 and tools_run() == "pdflatex pdflatex" and pdf() == "two"
  })
}

// The thesis prints its bibliography, and then runs the commands in it.
test "a write-once file is made again after an edit that only reaches LaTeX by the bibliography" {
  with_thesis(`\addbibresource{refs.bib} \inputifthere{thesis.bbl} \inputifthere{figure}`, () => {
    for word in ["one", "two"] {
      preamble = "\\writeifmissing\{figure={word}}"
      save("refs.bib", preamble)
      expect run_once().exit_code == 0 and pdf() == "{preamble} {word}"
      expect_restart_to_run_nothing()
    }

    save("refs.bib", "coxeter")
    expect run_once().exit_code == 0 and pdf() == "coxeter coxeter"
  })
}

test "a write-once file is kept if the bibliography comes out the same" {
  with_thesis(
    `\writeifmissing{figure=one} \input{figure} \cite{coxeter} \bibliography{refs}`,
    () => {
      expect run_once().exit_code == 0
      expect tools_run() == "pdflatex bibtex pdflatex pdflatex pdflatex"
      save("refs.bib", "coxeter:1961")
      expect run_once().exit_code == 0 and tools_run() == "bibtex" and pdf() == "one coxeter:1961"
    },
  )
}

// Only the pass that makes the figure reads its drawing.
test "a write-once file is made again when the source that it was made from is saved" {
  figure = each("figure", "figure.aux")
  with_thesis("\\inputunless\{{figure}=drawing.tex} \\input\{{figure}}", () => {
    save("drawing.tex", "\\write\{{figure}=one}")
    watcher = start_command("thesis.tex")
    wait(3s)
    expect tools_run() == "pdflatex pdflatex pdflatex pdflatex"
    expect pdf() == "one"
    expect tools_after("refs.bib", "Unread") == ""
    _ = tools_after("drawing.tex", "\\write\{{figure}=two}")
    expect pdf() == "two"
    stop(watcher)
    expect_restart_to_run_nothing()

    save("drawing.tex", "\\write\{{figure}=three}")
    expect run_once().exit_code == 0 and pdf() == "three"
  })
}

test "without a write-once file, a source that only the first pass read isn't an input" {
  with_thesis(`Text \inputunless{list=first.tex} \write{list=made}`, () => {
    save("first.tex", "One")
    expect run_once().exit_code == 0 and pdf() == "Text"
    save("first.tex", "Two")
    expect_restart_to_run_nothing()
  })
}
