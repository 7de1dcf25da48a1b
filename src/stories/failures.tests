// The real main, when a tool misbehaves, and what it then waits for.
import exec { Script }
import file_details
import server/scenarios { remove_file, start_command, wait, write_file }
import ../support/scene { in_her_folder, pdf, run_once, save, tools_after, tools_run, with_thesis }

with scenarios

test "a typesetter that doesn't say what it read has failed" {
  with_thesis("Text", () => {
    write_file("thesis.pdf", "old")
    result = run_once("--latex no-recorder")
    expect result.exit_code == 1 and pdf() == "old"
    expect result.stdout.contains("no-recorder made no thesis.pdf, or no thesis.fls.")
  })
}

test "another tool that makes nothing has failed" {
  with_thesis(`Text \cite{coxeter} \bibliography{refs} \index{conic}`, () => {
    (tool, product) = each(("bibtex", "thesis.bbl"), ("makeindex", "thesis.ind"))
    Exec.register(tool, Script {})
    result = run_once()
    expect result.exit_code == 1 and pdf() is none
    expect result.stdout.contains("{tool} made no {product}.")
  })
}

test "a pass that fails with no old helpers isn't tried again" {
  with_thesis(`\error`, () => {
    expect run_once().exit_code == 1 and tools_run() == "pdflatex"
  })
}

test "a tool that fails once LaTeX has nothing left to change isn't tried again" {
  with_thesis(`Text \cite{coxeter} \bibliography{refs}`, () => {
    expect run_once().exit_code == 0 and tools_run() == "pdflatex bibtex pdflatex"
    remove_file("refs.bib")
    save("thesis.tex", `Edited \cite{coxeter} \bibliography{refs}`)
    expect run_once().exit_code == 1 and tools_run() == "pdflatex bibtex"
  })
}

// The list of figures repeats a caption's citation, so the first pass has both spellings.
test "BibTeX isn't stuck on a citation that only an old helper file has" {
  thesis =
    `Text \inputifthere{thesis.lof} \cite{KEY} \write{thesis.lof=\cite{KEY}} \bibliography{refs}`
  with_thesis(thesis.replace("KEY", "Coxeter"), () => {
    expect run_once().exit_code == 0
    save("thesis.tex", thesis.replace("KEY", "coxeter"))
    expect run_once().exit_code == 0 and pdf() == "Text coxeter:1961"
  })
}

test "what a tool prints can't control her terminal" {
  with_thesis("Text", () => {
    Exec.register("pdflatex", Script { code: 1, steps: [:stdout("before\u{1b}[2Jafter")] })
    printed = run_once().stdout
    expect printed.contains("before")
      and printed.contains("after")
      and not printed.contains("\u{1b}")
  })
}

test "a tool that failed on its first run, before recording anything, runs again after an edit" {
  with_thesis(`Text \cite{coxeter} \bibliography{refs}`, () => {
    (tool, input) = each(("pdflatex", "thesis.tex"), ("bibtex", "refs.bib"))
    Exec.register(tool, Script { code: 1 })
    _ = start_command("thesis.tex")
    wait(3s)
    first = tools_run()
    expect first.ends_with(tool) and tools_after(input, "Mended") == first
  })
}

// The second try lacks the label, so it never reaches the chapter, and fails on the missing file.
test "a failure is mended by saving a file that only the first try read" {
  with_thesis(`Text \label{a} \write{values=made}`, () => {
    save("conics.tex", `\error`)
    watcher = start_command("thesis.tex")
    wait(3s)
    _ = tools_after(
      "thesis.tex",
      `\label{a} \includeiffirst{a=conics} \input{values} \write{values=made}`,
    )
    expect watcher.stdout().contains("File values not found.") and pdf() == "Text"
    _ = tools_after("conics.tex", "Conics")
    expect pdf() == "Conics made"
  })
}

// The two chapters are read in alternate passes.
test "after a cycle, an edit to a file that any of its passes read is built" {
  with_thesis(`Text \includeiffirst{a=conics} \label{a} \includeiffirst{conic=cubics}`, () => {
    save("conics.tex", `\label{conic} \newpage`)
    save("cubics.tex", "Cubics")
    watcher = start_command("thesis.tex")
    wait(3s)
    expect watcher.stdout().contains("will never settle")
    _ = tools_after(each("conics.tex", "cubics.tex"), `\error`)
    expect watcher.stdout().contains("Undefined control sequence.")
  })
}

test "a failure of BibTeX costs no further pass, unless a database is missing from her folder" {
  database = each("refs", "/library/lost")
  with_thesis("Text \\cite\{a} \\bibliographystyle\{plain} \\bibliography\{{database}}", () => {
    if database == "refs" { Exec.register("bibtex", Script { code: 2 }) }
    expect run_once().exit_code == 1 and tools_run() == "pdflatex bibtex"
  })
}

test "a style that's given to Biber as a database isn't waited for" {
  with_thesis(`Text \addbibresource{plain.bst}`, () => {
    expect run_once().exit_code == 1 and tools_run() == "pdflatex biber"
  })
}

test "a failure's report has the last twelve lines that aren't blank" {
  with_thesis("Text", () => {
    printed = List.filled_by(20, at => "{at + 1}\n\n").join("")
    Exec.register("pdflatex", Script { code: 7, steps: [:stdout(printed)] })
    result = run_once()
    expect result.exit_code == 1
    expect result.stdout
      == "Running pdflatex\n"
        + "pdflatex failed with exit code 7. All that it printed is in .settle/thesis/latex.log.\n"
        + List.filled_by(12, at => "  {at + 9}\n").join("")
        + "thesis.pdf was left as it was.\n"
  })
}

test "a thesis.pdf that can't be read is an error, and isn't replaced" {
  with_thesis("Text", () => {
    write_file("thesis.pdf", "Unreadable")
    in_her_folder(() => file_details.chmod("thesis.pdf", 0o200))
    result = run_once()
    expect result.exit_code == 2 and result.stderr.contains("thesis.pdf") and pdf() == "Unreadable"
  })
}
