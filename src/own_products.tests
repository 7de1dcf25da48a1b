// The real main, when LaTeX's own pass makes the index or the bibliography.
import server/scenarios
import ./stories { expect_restart_to_run_nothing, pdf, run_once, save, tools_run, with_thesis }

with scenarios

test "the index is the one that LaTeX's pass makes, for as long as it does" {
  with_thesis(`\index{circle} One \makeindex{Styled} \printindex`, () => {
    expect run_once().exit_code == 0 and pdf() == "One Styled: circle"
    expect_restart_to_run_nothing()
    var text = `\index{circle} One`, word = "One"
    if each(true, false) {
      (text, word) = (`\index{circle} Two \index{circle}`, "Two")
      save("thesis.tex", text + ` \makeindex{Styled} \printindex`)
      expect run_once().exit_code == 0 and pdf() == "Two Styled: circle"
      expect not tools_run().contains("makeindex")
      expect_restart_to_run_nothing()
    }

    save("thesis.tex", text + ` \makeindex{Styled} \printindex \breakiffirst{a} \label{a}`)
    result = run_once()
    expect result.exit_code == 3 and result.stdout.contains("    a: page 1 -> page 2 -> page 1\n")
    expect not result.stdout.contains("thesis.ind")

    save("thesis.tex", text + ` \printindex`)
    expect run_once().exit_code == 0 and pdf() == "{word} index: circle"
    expect_restart_to_run_nothing()
  })
}
