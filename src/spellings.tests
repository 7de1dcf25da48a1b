// The real main, when the thesis names a file of hers by some other path than its plain one.
import server/scenarios
import ./stories { pdf, run_once, save, with_thesis }

with scenarios

test "a save to a database that's named by its full path is built" {
  with_thesis(`\cite{coxeter} \bibliography{/here/refs}`, () => {
    expect run_once().exit_code == 0 and pdf() == "coxeter:1961"
    save("refs.bib", "coxeter:1969")
    expect run_once().exit_code == 0 and pdf() == "coxeter:1969"
  })
}
