// The real main, when LaTeX starts a program whose files its recording leaves out.
import server/scenarios
import ./stories { expect_restart_to_run_nothing, pdf, run_once, save, tools_run, with_thesis }

with scenarios

test "the next pass finds what the program wrote, even over her copy" {
  with_thesis(`Text \inputifthere{plot.tex} \shell{plot.tex=circle}`, () => {
    if each(false, true) { save("plot.tex", "hers") }
    expect run_once().exit_code == 0 and tools_run() == "pdflatex pdflatex"
    expect pdf() == "Text circle"
    expect_restart_to_run_nothing()

    save("thesis.tex", `Text \inputifthere{plot.tex} \shell{plot.tex=conic}`)
    expect run_once().exit_code == 0 and pdf() == "Text conic"
  })
}

test "what the program wrote goes once the thesis stops starting it" {
  with_thesis(`Text \shell{plot.tex=circle} \input{plot.tex}`, () => {
    expect run_once().exit_code == 0 and pdf() == "Text circle"
    save("thesis.tex", `Text \inputifthere{plot.tex}`)
    expect run_once().exit_code == 0 and pdf() == "Text"
  })
}
