// The real main, when the document stops writing a file that it still reads.
import server/scenarios { read_file, remove_file, start_command, wait }
import ./stories {
  expect_restart_to_run_nothing, pdf, run_once, save, tools_after, tools_run, with_thesis,
}

with scenarios

const writing = `Text \write{values.tex=made} \input{values.tex}`

test "it gets her own copy" {
  with_thesis(writing, () => {
    save("values.tex", "hers")
    watcher = start_command("thesis.tex")
    wait(3s)
    expect tools_run() == "pdflatex pdflatex" and pdf() == "Text made"
    expect tools_after("thesis.tex", `Text \input{values.tex}`) == "pdflatex pdflatex"
    expect pdf() == "Text hers" and read_file("values.tex") == "hers"
    watcher.signal(:int)
    expect watcher.wait_for_exit(3s) == 130
    expect_restart_to_run_nothing()
  })
}

test "it fails if she has none" {
  with_thesis(writing, () => {
    expect run_once().exit_code == 0
    save("thesis.tex", `Edited \input{values.tex}`)
    result = run_once()
    expect result.exit_code == 1 and result.stdout.contains("File values.tex not found.")
    expect pdf() == "Text made"
  })
}

test "it settles without the file if it can do without" {
  with_thesis(writing, () => {
    expect run_once().exit_code == 0
    save("thesis.tex", `Text \inputifthere{values.tex}`)
    expect run_once().exit_code == 0 and pdf() == "Text"
    expect_restart_to_run_nothing()
  })
}

test "BibTeX isn't run on what the old file asked for" {
  with_thesis(`\cite{coxeter} \write{values.tex=\bibliography{old}} \input{values.tex}`, () => {
    save("values.tex", `\bibliography{refs}`)
    save("old.bib", "coxeter:1948")
    expect run_once().exit_code == 0 and pdf() == "coxeter:1948"
    remove_file("old.bib")
    save("thesis.tex", `\cite{coxeter} \input{values.tex}`)
    expect run_once().exit_code == 0 and pdf() == "coxeter:1961"
  })
}

test "a file that's written only when it's missing is made once after each edit" {
  with_thesis(`\writeifmissing{figure=one} \input{figure}`, () => {
    expect run_once().exit_code == 0 and tools_run() == "pdflatex pdflatex" and pdf() == "one"
    expect_restart_to_run_nothing()
    save("thesis.tex", `\writeifmissing{figure=two} \input{figure}`)
    expect run_once().exit_code == 0 and tools_run() == "pdflatex pdflatex" and pdf() == "two"
  })
}

const chapters = `\pageref{conic} \include{conics} \include{cubics}`

test "the chapters that are left out keep their references, until they're removed" {
  with_thesis(chapters, () => {
    save("conics.tex", `Conics \newpage \label{conic}`)
    save("cubics.tex", "Cubics")
    expect run_once().exit_code == 0 and tools_run() == "pdflatex pdflatex"
    for word in ["One", "Two"] {
      save("thesis.tex", "\\includeonly\{cubics} {chapters} {word}")
      expect run_once().exit_code == 0 and tools_run() == "pdflatex"
      expect pdf() == "page 2 Cubics {word}"
      expect_restart_to_run_nothing()
    }

    save("thesis.tex", `\pageref{conic} \include{cubics}`)
    expect run_once().exit_code == 0 and tools_run() == "pdflatex pdflatex"
    expect pdf() == "page ?? Cubics"
  })
}
