// The real main, when she removes .settle or the PDF, as `git clean` does.
import io
import server/scenarios { HostProcess, remove_file, start_command, wait }
import ./stories { in_her_folder, pdf, run_once, tools_after, tools_run, with_thesis }

with scenarios

fn remove_state() { in_her_folder(() => io.remove_tree(".settle")) }

fn watching(story: fn(HostProcess)) {
  with_thesis("Text", () => {
    watcher = start_command("thesis.tex")
    wait(3s)
    expect tools_run() == "pdflatex pdflatex"
    story(watcher)
  })
}

test "an idle watcher brings the PDF back, and still keeps a second copy out" {
  watching(watcher => {
    remove_state()
    remove_file("thesis.pdf")
    wait(2s)
    expect pdf() == "Text" and run_once().exit_code == 2
    expect tools_run() == "" and watcher.exit_code() is none
  })
}

test "a busy one goes on" {
  watching(watcher => {
    expect tools_after("thesis.tex", `Edited \slow`) == "pdflatex"
    remove_state()
    wait(30s)
    expect watcher.exit_code() is none and pdf() == "Edited"
  })
}
