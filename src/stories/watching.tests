// The real main, left watching while the author saves.
import server/scenarios { HostProcess, remove_file, start_command, wait, write_file }
import ../support/scene {
  expect_restart_to_run_nothing, pdf, save, stop, tools_after, tools_run, with_thesis,
}

with scenarios

const thesis = `Circles \cite{coxeter} \input{chapter.tex} \bibliography{refs} \printindex`

// Begins the story once the first document is ready.
fn watching(story: fn(HostProcess)) {
  with_thesis(thesis, () => {
    save("chapter.tex", `Conics \index{conic}`)
    save("notes.txt", "Unread")
    watcher = start_command("thesis.tex")
    wait(3s)
    expect tools_run() == "pdflatex bibtex makeindex pdflatex"
    expect pdf() == "Circles Conics coxeter:1961 index: conic"
    story(watcher)
    expect watcher.exit_code() is none
  })
}

test "a watcher's output, her editor's files and saves that change no input run nothing" {
  watching(watcher => {
    printed = watcher.stdout()
    wait(1m)
    expect tools_after("thesis.tex", thesis) == ""
    expect tools_after("notes.txt", "Edited") == ""
    expect tools_after(".thesis.tex.swp", "Swap") == ""
    expect watcher.stdout() == printed
  })
}

test "each edit runs just the tools whose inputs it changes" {
  watching(_ => {
    expect tools_after("chapter.tex", `Cubics \index{conic}`) == "pdflatex"
    expect tools_after("chapter.tex", `Cubics \index{conic} \label{a}`) == "pdflatex pdflatex"
    expect tools_after("chapter.tex", `Cubics \index{cubic} \label{a}`)
      == "pdflatex makeindex pdflatex"
    expect tools_after("refs.bib", "coxeter:1961 hilbert:1902") == "bibtex"
    expect tools_after("refs.bib", "coxeter:1969 hilbert:1902") == "bibtex pdflatex"
    expect pdf() == "Circles Cubics coxeter:1969 index: cubic"
  })
}

test "an index goes with its last entry" {
  watching(_ => {
    expect tools_after("chapter.tex", "Conics") == "pdflatex pdflatex"
    expect pdf() == "Circles Conics coxeter:1961"
  })
}

test "the document outlasts a failure, and the next attempt begins from the settled helper files" {
  watching(_ => {
    _ = tools_after("chapter.tex", `Broken \error`)
    expect pdf() == "Circles Conics coxeter:1961 index: conic"
    expect tools_after("notes.txt", "Edited") == ""
    expect tools_after("chapter.tex", `Mended \index{conic}`) == "pdflatex"
    expect pdf() == "Circles Mended coxeter:1961 index: conic"
  })
}

test "undoing an edit that failed or flipped runs nothing" {
  watching(watcher => {
    _ = tools_after("chapter.tex", each(`\error`, `\breakiffirst{a} \label{a}`))
    expect watcher.stdout().ends_with("thesis.pdf was left as it was.\n")
    expect tools_after("chapter.tex", `Conics \index{conic}`) == ""
    expect watcher.stdout().ends_with("thesis.pdf is up to date.\n")
  })
}

test "a missing file is used once it arrives, and a failure in a new one is mended by saving it" {
  watching(_ => {
    _ = tools_after("chapter.tex", `\input{parts/new.tex} \index{conic}`)
    _ = tools_after("parts/new.tex", `\error`)
    _ = tools_after("parts/new.tex", "New")
    expect pdf() == "Circles New coxeter:1961 index: conic"
  })
}

test "a save in several steps is one save" {
  watching(_ => {
    remove_file("chapter.tex")
    wait(100ms)
    write_file("chapter.tex", "")
    wait(100ms)
    expect tools_after("chapter.tex", `Cubics \index{conic}`) == "pdflatex"
  })
}

test "a save in several steps is one save, even if it goes on past the end of a pass" {
  with_thesis(`Slow \slow`, () => {
    _ = start_command("thesis.tex")
    wait(9500ms)
    expect tools_run() == "pdflatex"
    for step in 0..15 {
      save("thesis.tex", "Part{step}")
      wait(100ms)
    }

    expect tools_run() == ""
    wait(3s)
    expect pdf() == "Part14"
  })
}

test "settled helper files that break the next version are thrown away" {
  watching(_ => {
    _ = tools_after("chapter.tex", `\usepackage Conics`)
    expect tools_after("chapter.tex", "Cubics") == "pdflatex pdflatex bibtex pdflatex"
    expect pdf() == "Circles Cubics coxeter:1961"
  })
}

test "a broken bibliography is reported without typesetting again" {
  watching(watcher => {
    remove_file("refs.bib")
    wait(3s)
    expect tools_run() == "bibtex" and watcher.stdout().contains("I couldn't open refs.bib")
    expect tools_after("refs.bib", "coxeter:1969") == "bibtex pdflatex"
  })
}

test "a save stops the pass that's running, and what that pass wrote is never read" {
  watching(watcher => {
    expect tools_after("chapter.tex", `Slow \slow \index{conic}`) == "pdflatex"
    expect tools_after("chapter.tex", `Quick \index{conic}`) == "pdflatex"
    expect pdf() == "Circles Quick coxeter:1961 index: conic"
    expect watcher.stdout().contains("Starting again, since the sources have changed.")
  })
}

test "the file that stopped a pass is named, whether it's new, edited or gone" {
  watching(watcher => {
    _ = tools_after("chapter.tex", `Slow \slow`)
    save("notes.txt", "Edited")
    (name, is_gone) = each(("data/7.csv", false), ("chapter.tex", false), ("chapter.tex", true))
    if is_gone { remove_file(name) } else { save(name, "7") }
    wait(3s)
    expect watcher.stdout().lines().filter(line => line.starts_with("Starting again")).join("\n")
      == "Starting again, since the sources have changed. One of them is {name}"
  })
}

test "the passes that finished before a save aren't repeated" {
  watching(_ => {
    _ = tools_after("chapter.tex", `\slow \index{cubic}`)
    wait(10s)
    expect tools_run() == "makeindex pdflatex"
    expect tools_after("chapter.tex", `Quick \index{cubic}`) == "pdflatex"
    expect pdf() == "Circles Quick coxeter:1961 index: cubic"
  })
}

test "a pass goes on through saves that don't change what it reads" {
  watching(_ => {
    expect tools_after("chapter.tex", `Slow \slow \index{conic}`) == "pdflatex"
    expect tools_after("notes.txt", "Edited") == "" and tools_after("thesis.tex", thesis) == ""
    wait(2s)
    expect pdf() == "Circles Slow coxeter:1961 index: conic"
  })
}

test "a first pass that hangs is stopped by saving the chapter, even before the pass reaches it" {
  with_thesis(`\slow \input{chapter.tex}`, () => {
    save("chapter.tex", `\loop`)
    _ = start_command("thesis.tex")
    wait(each(1s, 1m))
    save("chapter.tex", "Mended")
    wait(40s)
    expect pdf() == "Mended"
  })
}

test "a pass that hangs for want of a file is stopped when she adds it" {
  with_thesis(`Text \inputunless{limit=endless.tex}`, () => {
    save("endless.tex", `\loop`)
    _ = start_command("thesis.tex")
    wait(3s)
    _ = tools_after("limit", "10")
    expect pdf() == "Text"
  })
}

test "a file that's never quiet doesn't hold up the document" {
  watching(_ => {
    save("chapter.tex", `Cubics \index{conic}`)
    for count in 0..50 {
      save("notes.txt", "{count}")
      wait(100ms)
    }

    expect pdf() == "Circles Cubics coxeter:1961 index: conic"
  })
}

test "a tool runs again when its style or settings are added, edited or removed" {
  (tool, name, document) = each(
    ("bibtex", "house.bst", `\cite{coxeter} \bibliographystyle{house} \bibliography{refs}`),
    ("biber", "biber.conf", `\addbibresource{refs.bib}`),
    ("makeindex", "thesis.mst", `\index{conic} \printindex`),
  )
  with_thesis(document, () => {
    _ = start_command("thesis.tex")
    wait(3s)
    expect tools_run() == "pdflatex {tool} pdflatex"
    expect tools_after(name, "One") == "pdflatex {tool}"  // Any new file runs LaTeX once.
    expect tools_after(name, "Two") == tool
    expect tools_after(name, "Two") == ""
    remove_file(name)
    wait(3s)
    expect tools_run() == tool
  })
}

test "only a build that settled is remembered for a restart" {
  with_thesis("Text", () => {
    watcher = start_command("thesis.tex")
    wait(3s)
    save(
      "thesis.tex",
      each(
        `Typo \error`,
        `Lost \cite{a} \bibliography{lost}`,
        `\label{no_pages}`,
        `Flips \breakiffirst{a} \label{a}`,
        `Grows \grow`,
        `Stopped \slow \label{a}`,
      ),
    )
    wait(15s)
    _ = tools_after("thesis.tex", `\loop`)
    stop(watcher)
    save("thesis.tex", "Text")
    expect_restart_to_run_nothing()
  })
}
