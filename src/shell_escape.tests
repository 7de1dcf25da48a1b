// The real main, when LaTeX starts a program whose files its recording leaves out.
import server/scenarios
import ./stories { expect_restart_to_run_nothing, pdf, run_once, save, tools_run, with_thesis }

with scenarios

test "the next pass finds what the program wrote, even over her copy" {
  with_thesis(`Text \inputifthere{plot.tex} \shell{plot.tex=circle}`, () => {
    if each(false, true) { save("plot.tex", "hers") }
    expect run_once().exit_code == 0 and tools_run() == "pdflatex pdflatex"
    expect pdf() == "Text circle"
    expect_restart_to_run_nothing()

    save("thesis.tex", `Text \inputifthere{plot.tex} \shell{plot.tex=conic}`)
    expect run_once().exit_code == 0 and pdf() == "Text conic"
  })
}

test "what the program wrote goes once the thesis stops starting it" {
  with_thesis(`Text \shell{plot.tex=circle} \input{plot.tex}`, () => {
    expect run_once().exit_code == 0 and pdf() == "Text circle"
    save("thesis.tex", `Text \inputifthere{plot.tex}`)
    expect run_once().exit_code == 0 and pdf() == "Text"
  })
}

// A file that's written again unchanged looks untouched. If each were dropped for that, the two
// would come and go by turns.
test "logs that begin in different passes aren't taken for a cycle" {
  with_thesis(`Text \shell{a.log=ok} \inputifthere{later} \write{later=\shell{b.log=ok}}`, () => {
    expect run_once().exit_code == 0 and tools_run() == "pdflatex pdflatex pdflatex"
    expect pdf() == "Text"
    expect_restart_to_run_nothing()

    save("thesis.tex", `Edited \inputifthere{a.log} \inputifthere{b.log}`)
    expect run_once().exit_code == 0 and pdf() == "Edited"
  })
}

const plotting = `\plot{angles.dat} \input{plot.table}`

test "a save to a plot's data is built" {
  with_thesis(plotting, () => {
    for angle in ["30", "45"] {
      save("angles.dat", angle)
      expect run_once().exit_code == 0 and pdf() == angle
      expect_restart_to_run_nothing()
    }
  })
}
