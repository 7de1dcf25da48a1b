// The real main, when the thesis reads files that aren't in her folder.
import server/scenarios
import ./stories { expect_restart_to_run_nothing, pdf, run_once, save, tools_run, with_thesis }

with scenarios

test "a save to a database outside her folder is built" {
  with_thesis(`\cite{k} \bibliography{/library/refs}`, () => {
    save("/library/refs.bib", "k:Old")
    expect run_once().exit_code == 0 and tools_run() == "pdflatex bibtex pdflatex"
    save("/library/refs.bib", "k:New")
    expect run_once().exit_code == 0 and tools_run() == "bibtex pdflatex" and pdf() == "k:New"
    expect_restart_to_run_nothing()
    save("/library/refs.bib", "k:New")
    expect_restart_to_run_nothing()
  })
}
