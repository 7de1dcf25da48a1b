// The real main, left watching a thesis with steps of her own.
import server/scenarios { HostProcess, read_file, start_command, wait }
import ./stories { list_steps, pdf, save, with_thesis, work_in }

with scenarios

fn watch() -> HostProcess {
  watcher = start_command("thesis.tex --shell sh")
  wait(3s)
  watcher
}

// What the watcher begins within three seconds of her doing this.
fn work_after(watcher: HostProcess, act: fn()) -> Text {
  printed = watcher.stdout()
  act()
  wait(3s)
  work_in(watcher.stdout().trim_prefix(printed))
}

test "a figure isn't made again by a second try, or after a typo is mended" {
  thesis = `\input{fig/7.pdf} \input{fig/8.pdf}`
  with_thesis(thesis, () => {
    for (name, text) in [("7.asy", "Old"), ("8.asy", "Eight"), ("7.pdf", "Stale")] {
      save("fig/{name}", text)
    }

    list_steps([`fig/%.pdf : fig/%.asy : cp "fig/$1.asy" "fig/$1.pdf"`])
    watcher = watch()
    expect pdf() == "Old Eight"
    expect work_after(watcher, () => {
      save("fig/7.asy", "New")
      save("thesis.tex", "{thesis} \\error")
    }) == "fig/7.pdf pdflatex pdflatex"

    expect pdf() == "Old Eight"
    expect work_after(watcher, () => save("thesis.tex", thesis)) == "pdflatex"
    expect pdf() == "New Eight" and read_file("fig/7.pdf") == "Stale"
    expect work_after(watcher, () => save("fig/7.pdf", "Staler")) == ""
  })
}

test "nor is a glossary, after another tool has failed" {
  thesis = `Text \cite{k} \bibliography{more} \write{thesis.glo=pi} \inputifthere{thesis.gls}`
  with_thesis(thesis, () => {
    list_steps(["thesis.gls : thesis.glo : cp thesis.glo thesis.gls"])
    watcher = watch()
    expect work_in(watcher.stdout()) == "pdflatex thesis.gls bibtex"
    expect work_after(watcher, () => save("more.bib", "k")) == "pdflatex bibtex pdflatex"
    expect pdf() == "Text k pi"
  })
}
