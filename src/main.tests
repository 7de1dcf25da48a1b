// Single runs of the real main.
import server/scenarios {
  CommandResult, read_file, read_file_bytes, remove_file, run_command, start_command, wait,
  write_file,
}
import ./support/scene { pdf, run_once, save, stop, tools_run, with_thesis }

with scenarios

test "a thesis is typeset until its references, bibliography and index are in" {
  with_thesis(
    `\pageref{end} \cite{coxeter} \index{circle} \newpage \label{end} \bibliography{refs} \printindex`,
    () => {
      expect run_once() == CommandResult {
        stdout: """
          Running pdflatex
          Running bibtex
          Running makeindex
          Running pdflatex
          thesis.pdf is ready, after 2 passes.

          """,
      }

      expect pdf() == "page 2 coxeter:1961 index: circle"
      expect read_file("thesis.aux") is none
    },
  )
}

test "Biber and another typesetter can be used" {
  with_thesis(`\addbibresource{refs.bib}`, () => {
    expect run_once("--latex lualatex").exit_code == 0
    expect tools_run() == "lualatex biber lualatex" and pdf() == "coxeter:1961 hilbert:1899"
  })
}

// The stand-ins ignore their arguments, so nothing else would notice a wrong one.
test "each tool is given its own file, and LaTeX is told to record and never to ask" {
  (bibliography, command) = each(
    (`\cite{coxeter} \bibliography{refs}`, "bibtex thesis.aux"),
    (`\addbibresource{refs.bib}`, "biber thesis.bcf"),
  )
  with_thesis(bibliography + ` \index{circle} \printindex`, () => {
    expect run_once().exit_code == 0
    latex = "pdflatex -interaction=nonstopmode -halt-on-error -file-line-error -recorder thesis.tex"
    expect Exec.calls.map(words => words.join(" "))
      == [latex, command, "makeindex thesis.idx", latex]
  })
}

test "a reference that flips is reported, and the old document stays" {
  with_thesis(`\pageref{pappus} \label{euler} \breakiffirst{pappus} \label{pappus}`, () => {
    write_file("thesis.pdf", "old")
    result = run_once()
    expect result.exit_code == 3 and pdf() == "old"
    expect result.stdout == """
      Running pdflatex
      Running pdflatex
      Running pdflatex
      thesis.tex will never settle: pass 4 would repeat pass 2.
        thesis.aux
          pappus: page 1 -> page 2 -> page 1
      thesis.pdf was left as it was.

      """
  })
}

test "a document that never repeats itself is given up on" {
  with_thesis(`Text \grow`, () => {
    result = run_once("--max-passes 4")
    expect result.exit_code == 3 and pdf() is none
    expect result.stdout.contains("still changing after 4 passes.\n  thesis.aux\n")
    expect tools_run() == "pdflatex pdflatex pdflatex pdflatex"
  })
}

test "a limit of one pass is too few for a new thesis, and the report says why" {
  with_thesis("Text", () => {
    result = run_once("--max-passes 1")
    expect result.exit_code == 3 and pdf() is none
    expect result.stdout == """
      Running pdflatex
      thesis.tex is still changing after 1 pass.
        thesis.aux
          missing -> there
      thesis.pdf was left as it was.

      """
  })
}

test "a tool that fails leaves the old document" {
  with_thesis(each(`Text \error`, `Text \cite{a} \bibliography{lost}`, `\label{nothing}`), () => {
    write_file("thesis.pdf", "old")
    expect run_once().exit_code == 1 and pdf() == "old"
  })
}

test "helper files from running LaTeX by hand are neither read nor changed" {
  with_thesis("Text", () => {
    write_file("thesis.aux", "unfinished")
    expect run_once().exit_code == 0 and read_file("thesis.aux") == "unfinished"
  })
}

test "a bibliography, an index or a table of contents made by hand is neither read nor changed" {
  name = each("thesis.bbl", "thesis.bcf", "thesis.idx", "thesis.ind", "thesis.toc", "thesis.lof")
  with_thesis("Text \\inputifthere\{{name}}", () => {
    write_file(name, "old")
    expect run_once().exit_code == 0 and pdf() == "Text" and read_file(name) == "old"
  })
}

test "no pass is given the log or the SyncTeX file of the one before" {
  name = each("thesis.log", "thesis.synctex.gz", "thesis.xdv")
  with_thesis("Text \\inputifthere\{{name}} \\write\{{name}=old}", () => {
    expect run_once().exit_code == 0 and pdf() == "Text"
  })
}

test "an index that isn't printed is still made only once" {
  with_thesis(`Text \index{circle}`, () => {
    expect run_once().exit_code == 0 and tools_run() == "pdflatex makeindex pdflatex"
    save("thesis.tex", `Edited \index{circle}`)
    expect run_once().exit_code == 0 and tools_run() == "pdflatex"
  })
}

test "an ignored folder isn't given to the tools" {
  with_thesis(`\input{data/a}`, () => {
    save("data/a", "Text")
    expect run_once("--ignore ./data/").exit_code == 1
    expect run_once().exit_code == 0
  })
}

test "an ignored folder may be spelled in any way, and a path that can't be ignored is refused" {
  with_thesis(`Text \inputifthere{data/raw/a}`, () => {
    save("data/raw/a", "Ignored")
    expect run_once("--ignore {each("/here/data", "../here/data", ".")}").exit_code == 2
    expect run_once("--ignore {each("data//raw", "data/raw/.", "data/x/../raw//")}").exit_code == 0
    expect pdf() == "Text"
  })
}

test "a second copy refuses to start, and Ctrl-C stops the first without a report" {
  with_thesis(`Text \slow`, () => {
    first = start_command("thesis.tex")
    wait(1s)
    expect run_once() == CommandResult {
      exit_code: 2,
      stderr: "settle: another copy is already working on this document\n",
    }

    stop(first)
    expect first.stdout() == "Running pdflatex\n" and first.stderr() == "" and pdf() is none
  })
}

test "a wrong command line is refused" {
  with_thesis("Text", () => {
    arguments = each(
      "",
      "thesis",
      "a/thesis.tex",
      ".tex",
      "./-a.tex",
      "other.tex",
      "thesis.tex --max-passes 0",
    )
    expect run_command(arguments).exit_code == 2 and tools_run() == ""
  })
}

const cited = `Text \cite{coxeter} \bibliography{refs}`

test "a later run goes on from the last one that settled" {
  with_thesis(cited, () => {
    expect run_once().exit_code == 0 and tools_run() == "pdflatex bibtex pdflatex"
    expect run_once() == CommandResult { stdout: "thesis.pdf is up to date.\n" }

    remove_file("thesis.pdf")
    expect run_once().exit_code == 0 and tools_run() == "" and pdf() == "Text coxeter:1961"

    save("refs.bib", "coxeter:1969")
    expect run_once().exit_code == 0 and tools_run() == "bibtex pdflatex"
    expect pdf() == "Text coxeter:1969"
  })
}

test "--fresh and another typesetter each begin from nothing" {
  with_thesis(cited, () => {
    expect run_once().exit_code == 0 and tools_run() == "pdflatex bibtex pdflatex"
    expect run_once("--fresh").exit_code == 0 and tools_run() == "pdflatex bibtex pdflatex"
    expect run_once("--latex lualatex").exit_code == 0 and tools_run() == "lualatex bibtex lualatex"
  })
}

test "a damaged memory isn't used" {
  with_thesis(cited, () => {
    expect run_once().exit_code == 0 and tools_run() == "pdflatex bibtex pdflatex"
    var saved = read_file_bytes(".settle/thesis/settled") else panic("it was saved")
    document = saved.find_bytes("Text") else panic("it has the document")
    if each(true, false) { saved[document] = 'N' } else { saved.truncate(each(0, 5, document)) }
    write_file(".settle/thesis/settled", saved)
    expect run_once().exit_code == 0 and tools_run() == "pdflatex bibtex pdflatex"
    expect pdf() == "Text coxeter:1961"
  })
}

test "whatever fails, the document is the old one or the new one, and the next run finishes" {
  set_time_limit(120s)
  with_thesis(cited, () => {
    expect run_once().exit_code == 0
    save("thesis.tex", `New \cite{hilbert} \bibliography{refs}`)
    result = simulate(() => run_once())
    expect pdf() == "New hilbert:1899" or (pdf() == "Text coxeter:1961" and result.exit_code != 0)
    expect run_once().exit_code == 0 and pdf() == "New hilbert:1899"
  })
}
