// The real main, left watching a thesis with steps of her own.
import io
import server/scenarios { HostProcess, read_file, remove_file, start_command, wait }
import ../support/scene { in_her_folder, list_steps, pdf, save, with_thesis, work_in }

with scenarios

fn watch() -> HostProcess {
  watcher = start_command("thesis.tex --shell sh")
  wait(3s)
  watcher
}

// What the watcher begins within three seconds of her doing this.
fn work_after(watcher: HostProcess, act: fn()) -> Text {
  printed = watcher.stdout()
  act()
  wait(3s)
  work_in(watcher.stdout().trim_prefix(printed))
}

test "a figure isn't made again by a second try, or after a typo is mended" {
  thesis = `\input{fig/7.pdf} \input{fig/8.pdf}`
  with_thesis(thesis, () => {
    for (name, text) in [("7.asy", "Old"), ("8.asy", "Eight"), ("7.pdf", "Stale")] {
      save("fig/{name}", text)
    }

    list_steps([`fig/%.pdf : fig/%.asy : cp "fig/$1.asy" "fig/$1.pdf"`])
    watcher = watch()
    expect pdf() == "Old Eight"
    expect work_after(watcher, () => {
      save("fig/7.asy", "New")
      save("thesis.tex", "{thesis} \\error")
    }) == "fig/7.pdf pdflatex pdflatex"

    expect pdf() == "Old Eight"
    expect work_after(watcher, () => save("thesis.tex", thesis)) == "pdflatex"
    expect pdf() == "New Eight" and read_file("fig/7.pdf") == "Stale"
    expect work_after(watcher, () => save("fig/7.pdf", "Staler")) == ""
  })
}

test "a glossary isn't made again after another tool has failed" {
  thesis = `Text \cite{k} \bibliography{more} \write{thesis.glo=pi} \inputifthere{thesis.gls}`
  with_thesis(thesis, () => {
    list_steps(["thesis.gls : thesis.glo : cp thesis.glo thesis.gls"])
    watcher = watch()
    expect work_in(watcher.stdout()) == "pdflatex thesis.gls bibtex pdflatex bibtex"
    expect work_after(watcher, () => save("more.bib", "k")) == "pdflatex bibtex pdflatex"
    expect pdf() == "Text k pi"
  })
}

const feeder = "t.dat : v.dat extra.dat : cat-if-there v.dat extra.dat > t.dat"
const slow = "v.tex : t.dat : echo POISON > v.tex; sleep 10; cp t.dat v.tex"

// Begins the story while the slow step is running.
fn while_making(story: fn(HostProcess)) {
  with_thesis(`\input{v.tex}`, () => {
    for name in ["v.dat", "t.dat", "notes.txt"] { save(name, "Old") }
    list_steps([feeder, slow, "w : refs.bib : cp refs.bib w"])
    watcher = watch()
    expect work_in(watcher.stdout()) == "t.dat v.tex"
    story(watcher)
  })
}

type Related = its_line | its_feeders_line | an_input | a_missing_input

test "a save to a step's line or input, or to its feeder's, stops it" (change: Related) {
  while_making(watcher => {
    work = work_after(watcher, () => match change {
      :its_line => list_steps([feeder, "v.tex : t.dat : echo New > v.tex"])
      :its_feeders_line => list_steps(["t.dat : v.dat : echo New > t.dat", slow])
      :an_input => save("v.dat", "New")
      :a_missing_input => save("extra.dat", "New")
    })

    expect work == if change is :its_line { "v.tex pdflatex pdflatex" } else { "t.dat v.tex" }
    wait(10s)
    expect pdf() == if change is :a_missing_input { "Old New" } else { "New" }
  })
}

test "a save that doesn't bear on a step lets it finish, and is then built" {
  while_making(watcher => {
    save(each("notes.txt", "refs.bib", "new.txt", "t.dat"), "Saved")
    if each(false, true) {
      list_steps(["w : refs.bib : sort refs.bib > w", slow, feeder])
    }

    save("thesis.tex", `Edited \input{v.tex}`)
    wait(12s)
    expect work_in(watcher.stdout()) == "t.dat v.tex w pdflatex pdflatex" and pdf() == "Edited Old"
  })
}

test "a step that hangs on a helper is stopped by an edit to the text" {
  with_thesis(`Text \write{thesis.glo=pi}`, () => {
    list_steps(["thesis.gls : thesis.glo : sleep 600"])
    watcher = watch()
    expect work_after(watcher, () => save("thesis.tex", "Edited")) == "pdflatex"
      and pdf() == "Edited"
  })
}

test "a watcher that has refused a line, or seen it fail, builds once it's mended" {
  with_thesis(`\input{x}`, () => {
    save("a", "Text")
    list_steps([each("x : a", "x : a : exit 1")])
    watcher = watch()
    wait(1m)
    expect watcher.stdout().count("left as it was") == 1
    expect work_after(watcher, () => list_steps(["x : a : cp a x"])) == "x pdflatex pdflatex"
    expect pdf() == "Text"
  })
}

test "a watcher that has refused two figures with one output builds once one is removed" {
  with_thesis(`\input{a.pdf}`, () => {
    for name in ["a.asy", "a.svg"] { save(name, name) }
    list_steps(["%.pdf : %.asy : cp $1.asy $1.pdf", "%.pdf : %.svg : cp $1.svg $1.pdf"])
    watcher = watch()
    expect work_after(watcher, () => remove_file("a.asy")) == "a.pdf pdflatex pdflatex"
    expect pdf() == "a.svg"
  })
}

test "a step's work begins again if .settle is removed under it" {
  while_making(watcher => {
    in_her_folder(() => io.remove_tree(".settle"))
    wait(15s)
    expect work_in(watcher.stdout()) == "t.dat v.tex v.tex w pdflatex pdflatex" and pdf() == "Old"
  })
}
