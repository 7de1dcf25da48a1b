// The real main, when LaTeX overwrites a file of which the author has her own copy.
import server/scenarios { read_file, remove_file, start_command, wait, write_file }
import ./stories {
  expect_restart_to_run_nothing, pdf, run_once, save, tools_after, tools_run, with_thesis,
}

with scenarios

const thesis = `\listof{thesis.loa} \algorithm{Euclid}`

// The lists that LaTeX's passes have found since this was last asked.
fn lists_found() -> Text {
  found = (read_file(".settle/thesis/lists") else "").replace("\n", " ")
  write_file(".settle/thesis/lists", "")
  found
}

// Begins the story once the thesis has settled, with `hers` in her thesis.loa.
fn settled_over(hers: Str, story: fn()) {
  with_thesis(thesis, () => {
    write_file("thesis.loa", hers)
    expect run_once().exit_code == 0 and tools_run() == "pdflatex pdflatex"
    expect lists_found() == "[{hers}] [Euclid ... 1]" and pdf() == "Euclid ... 1"
    story()
  })
}

test "a restart runs nothing, and her copy stays as it was" {
  settled_over("Old ... 9", () => {
    expect_restart_to_run_nothing()
    expect read_file("thesis.loa") == "Old ... 9"
  })
}

test "ten small edits take ten passes" {
  settled_over("Old ... 9", () => {
    _ = start_command("thesis.tex")
    wait(3s)
    for number in 0..10 {
      expect tools_after("thesis.tex", "{thesis} word{number}") == "pdflatex"
      expect pdf() == "Euclid ... 1 word{number}"
    }
  })
}

test "undoing a typo runs nothing" {
  settled_over("Old ... 9", () => {
    watcher = start_command("thesis.tex")
    wait(3s)
    _ = tools_after("thesis.tex", "{thesis} \\error")
    expect watcher.stdout().ends_with("thesis.pdf was left as it was.\n")
    expect tools_after("thesis.tex", thesis) == "" and pdf() == "Euclid ... 1"
    expect read_file("thesis.loa") == "Old ... 9"
  })
}

test "the next pass finds her new copy, or none if she has removed it" {
  settled_over("Old ... 9", () => {
    watcher = if each(true, false) { start_command("thesis.tex") } else { none }
    wait(3s)
    hers = each("Other ... 9", "")
    if hers.is_empty() { remove_file("thesis.loa") } else { write_file("thesis.loa", hers) }
    if watcher is some(running) {
      wait(3s)
      running.signal(:int)
      expect running.wait_for_exit(3s) == 130
    } else {
      expect run_once().exit_code == 0
    }

    expect lists_found() == "[{hers}] [Euclid ... 1]" and pdf() == "Euclid ... 1"
    expect_restart_to_run_nothing()
  })
}

test "the list may move away from her copy and come back to it" {
  settled_over("Euclid ... 1", () => {
    save("thesis.tex", "{thesis} \\algorithm\{Pappus}")
    expect run_once().exit_code == 0 and tools_run() == "pdflatex pdflatex"
    expect pdf() == "Euclid ... 1 Pappus ... 1"
    expect_restart_to_run_nothing()

    save("thesis.tex", thesis)
    expect run_once().exit_code == 0 and tools_run() == "pdflatex pdflatex"
    expect pdf() == "Euclid ... 1"
    expect_restart_to_run_nothing()
  })
}
