// The real main, when \includeonly leaves chapters out.
import server/scenarios { start_command, wait }
import ../support/scene {
  expect_restart_to_run_nothing, pdf, run_once, save, tools_after, tools_run, with_thesis,
}

with scenarios

const chapters = `\pageref{conic} \include{conics} \include{cubics}`

test "the chapters that are left out keep their references, until they're removed" {
  with_thesis(chapters, () => {
    save("conics.tex", `Conics \newpage \label{conic}`)
    save("cubics.tex", "Cubics")
    expect run_once().exit_code == 0 and tools_run() == "pdflatex pdflatex"
    for word in ["One", "Two"] {
      save("thesis.tex", "\\includeonly\{cubics} {chapters} {word}")
      expect run_once().exit_code == 0 and tools_run() == "pdflatex"
      expect pdf() == "page 2 Cubics {word}"
      expect_restart_to_run_nothing()
    }

    save("thesis.tex", `\pageref{conic} \include{cubics}`)
    expect run_once().exit_code == 0 and tools_run() == "pdflatex pdflatex"
    expect pdf() == "page ?? Cubics"
  })
}

// The save comes during the first try, during the second, or after both have failed.
test "the references of chapters that are left out outlast a typo, whenever it's mended" {
  with_thesis(chapters, () => {
    save("conics.tex", `Conics \newpage \label{conic}`)
    save("cubics.tex", "Cubics")
    watcher = start_command("thesis.tex")
    wait(3s)
    only_cubics = "\\includeonly\{cubics} {chapters}"
    save("thesis.tex", "{only_cubics} \\slow \\error")
    delay = each(5s, 15s, 25s)
    wait(delay)
    expect watcher.stdout().contains("Trying again") == (delay > 10s)
    expect watcher.stdout().contains("left as it was") == (delay > 20s)
    _ = tools_run()
    expect tools_after("thesis.tex", "{only_cubics} Mended") == "pdflatex"
    expect pdf() == "page 2 Cubics Mended"
  })
}

test "a second try that loses the references of chapters that are left out names them" {
  thesis = `\include{a} \include{b} \include{parts/c}`
  with_thesis("\\usepackage {thesis}", () => {
    save("a.tex", `\label{conic}`)
    save("b.tex", `\pageref{conic}`)
    save("parts/c.tex", "")
    expect run_once().exit_code == 0 and pdf() == "page 1"

    // The last chapter has never been typeset, so it has nothing to lose.
    (is_partial, has_package) = (each(true, false), each(false, true))
    body = if is_partial { "\\includeonly\{b} {thesis} \\include\{new}" } else { "{thesis} Edited" }
    save("thesis.tex", if has_package { "\\usepackage {body}" } else { body })
    result = run_once()
    expect result.exit_code == 0 and result.stdout.contains("Trying again") == not has_package
    advice = result.stdout.lines().first_where(line => line.contains("typeset them"))
    if is_partial and not has_package {
      expect advice == "That lost these chapters' references, so typeset them again: a, parts/c"
      expect pdf() == "page ??"
    } else {
      expect advice is none
    }
  })
}
