// The real main, when LaTeX starts a program: what becomes of the files that it writes, and which
// of her sources it's taken to read.
import server/scenarios { start_command, wait }
import ../support/scene {
  expect_restart_to_run_nothing, pdf, run_once, save, stop, tools_after, tools_run, with_thesis,
}

with scenarios

test "the next pass finds what a started program wrote, even over her copy" {
  with_thesis(`Text \inputifthere{plot.tex} \shell{plot.tex=circle}`, () => {
    if each(false, true) { save("plot.tex", "hers") }
    expect run_once().exit_code == 0 and tools_run() == "pdflatex pdflatex"
    expect pdf() == "Text circle"
    expect_restart_to_run_nothing()

    save("thesis.tex", `Text \inputifthere{plot.tex} \shell{plot.tex=conic}`)
    expect run_once().exit_code == 0 and pdf() == "Text conic"
  })
}

test "what a program wrote goes once the thesis stops starting it" {
  with_thesis(`Text \shell{plot.tex=circle} \input{plot.tex}`, () => {
    expect run_once().exit_code == 0 and pdf() == "Text circle"
    save("thesis.tex", `Text \inputifthere{plot.tex}`)
    expect run_once().exit_code == 0 and pdf() == "Text"
  })
}

// If each were dropped for being unread and unchanged, the two would come and go by turns.
test "logs that begin in different passes aren't taken for a cycle" {
  with_thesis(`Text \shell{a.log=ok} \inputifthere{later} \write{later=\shell{b.log=ok}}`, () => {
    expect run_once().exit_code == 0 and tools_run() == "pdflatex pdflatex pdflatex"
    expect pdf() == "Text"
    expect_restart_to_run_nothing()

    save("thesis.tex", `Edited \inputifthere{a.log} \inputifthere{b.log}`)
    expect run_once().exit_code == 0 and pdf() == "Edited"
  })
}

const plotting = `\plot{angles.dat} \input{plot.table}`

test "a save to a plot's data is built" {
  with_thesis(plotting, () => {
    for angle in ["30", "45"] {
      save("angles.dat", angle)
      expect run_once().exit_code == 0 and pdf() == angle
      expect_restart_to_run_nothing()
    }
  })
}

test "a save to a plot's data is built, even if the plotter clears its table away" {
  with_thesis(plotting + ` \remove{plot.table}`, () => {
    if each(false, true) { save("plot.table", "hers") }
    for angle in ["30", "45"] {
      save("angles.dat", angle)
      expect run_once().exit_code == 0 and pdf() == angle
      expect_restart_to_run_nothing()
    }
  })
}

table Data   | text: Str | is_sound: Bool {
  thirty     | "30"      | true
  forty_five | "45"      | true
  broken     | `\error`  | false
  endless    | `\loop`   | false
}

type History = List<(Data, Bool)> where it.size <= 4

table Plotter     | thesis: Str {
  leaves_table    | `\plot{angles.dat} \input{plot.table}`
  clears_table    | `\plot{angles.dat} \input{plot.table} \remove{plot.table}`
  only_if_missing | `\copyifmissing{cached=angles.dat} \input{cached}`
}

// She may have run the plotter by hand, so that it writes just what her copy has.
test "the plot shows her last sound data, whatever the passes before made of it" (
  plotter: Plotter,
  first: Data,
  by_hand: Data?,
  history: History,
) {
  set_time_limit(120s)
  with_thesis(plotter.thesis, () => {
    if by_hand is some(plotted) { save("plot.table", plotted.text) }
    save("angles.dat", first.text)
    var watcher = start_command("thesis.tex"), shown: Str? = none
    for (angles, restarts) in [(first, false)] + history {
      if restarts { stop(watcher) }
      save("angles.dat", angles.text)
      if restarts { watcher = start_command("thesis.tex") }
      wait(3s)
      if angles.is_sound { shown = angles.text }
      expect pdf() == shown
    }
  })
}

test "her notes are an input only if there's a plotter, and she doesn't ignore them" {
  (thesis, options, tools) = each(
    (plotting, "", "pdflatex"),
    (plotting, "--ignore notes.txt", ""),
    (`\write{plot.table=30} \input{plot.table} \shell{thesis.synctex.gz}`, "", ""),
  )
  with_thesis(thesis, () => {
    save("angles.dat", "30")
    save("notes.txt", "Unread")
    _ = start_command("thesis.tex {options}")
    wait(3s)
    expect tools_run() == "pdflatex pdflatex"
    for word in ["One", "Two"] { expect tools_after("notes.txt", word) == tools }
    expect pdf() == "30"
  })
}

test "her data is an input even if a started program overwrites its copy" {
  with_thesis(`Text \shell{angles.dat=sorted}`, () => {
    save("angles.dat", "30")
    _ = start_command("thesis.tex")
    wait(3s)
    expect tools_run() == "pdflatex pdflatex"

    // The first pass finds her data and the second what the program left, which it may read.
    expect tools_after("angles.dat", "45") == "pdflatex pdflatex"
  })
}
