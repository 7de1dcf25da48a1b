// The real main, when she removes .settle or the PDF, as `git clean` does.
import file_details
import io
import sim
import tasks
import server/scenarios { HostProcess, consistently, remove_file, start_command, wait }
import ../support/scene {
  expect_restart_to_run_nothing, in_her_folder, pdf, run_once, save, stop, tools_after, tools_run,
  with_thesis,
}

with scenarios

fn remove_state() { in_her_folder(() => io.remove_tree(".settle")) }

fn watching(story: fn(HostProcess)) {
  with_thesis("Text", () => {
    watcher = start_command("thesis.tex")
    wait(3s)
    expect tools_run() == "pdflatex pdflatex"
    story(watcher)
  })
}

test "an idle watcher brings the PDF back, and still keeps a second copy out" {
  watching(watcher => {
    remove_state()
    remove_file("thesis.pdf")
    wait(2s)
    expect pdf() == "Text" and run_once().exit_code == 2
    expect tools_run() == "" and watcher.exit_code() is none
  })
}

test "a busy watcher goes on when .settle is removed" {
  watching(watcher => {
    expect tools_after("thesis.tex", `Edited \slow`) == "pdflatex"
    remove_state()
    wait(30s)
    expect watcher.exit_code() is none and pdf() == "Edited"
  })
}

table Work | thesis: Str    | printed: Str? {
  idle     | "Text"         | "Text"
  busy     | `Edited \slow` | "Edited"
  hung     | `\loop`        | none
  failed   | `\error`       | none
}

type Removal = state | document | both | lock

fn Removal.apply(self) {
  if self is :state | :both { remove_state() }
  if self is :document | :both { remove_file("thesis.pdf") }
  if self is :lock { remove_file(".settle/thesis/lock") }
}

test "a watcher goes on and forgets nothing, whatever is removed and whatever it's doing" {
  watching(watcher => {
    (work, removal) = (each(Work.all), each(Removal.all))
    _ = tools_after("thesis.tex", work.thesis)
    removal.apply()
    wait(if work is :busy { 15s } else { 2s })
    if work is :idle | :failed { expect tools_run() == "" }

    // The PDF of an earlier version doesn't come back.
    expect pdf() == (work.printed else if removal is :state | :lock { "Text" } else { none })
    in_her_folder(() => {
      expect file_details.metadata(".settle/thesis", false)?.mode == 0o700
    })

    expect run_once().exit_code == 2
    stop(watcher)
    save("thesis.tex", if work is :busy { work.thesis } else { "Text" })
    expect_restart_to_run_nothing()
  })
}

const refusal = "settle: another copy is already working on this document\n"

test "a second copy is refused even if it starts before the first has noticed a removal" {
  watching(first => {
    _ = tools_after("thesis.tex", each(Work.all).thesis)
    remove_state()
    wait(200ms * each(0..5))
    second = start_command(each("thesis.tex", "thesis.tex --once"))
    expect second.wait_for_exit(3s) == 2 and second.stderr() == refusal and second.stdout() == ""
    _ = tools_after("thesis.tex", "Last")
    expect pdf() == "Last" and first.exit_code() is none
  })
}

test "if another copy gets the lock first, the watcher exits and leaves its folder alone" {
  watching(watcher => {
    _ = tools_after("thesis.tex", each(Work.all).thesis)
    in_her_folder(() => {
      io.remove_tree(".settle")
      io.make_folders(".settle/thesis")
      _lock = io.lock(".settle/thesis/lock")
      io.save("thesis.tex", "Last")
      _ = tasks.sleep(3s)
      expect io.list_names(".settle/thesis").join(" ") == "lock"
    })

    expect watcher.exit_code() == 2 and watcher.stderr() == refusal and tools_run() == ""
  })
}

test "another document in the same folder isn't kept out" {
  watching(watcher => {
    save("slides.tex", "Slides")
    slides = start_command("slides.tex")
    wait(3s)
    expect slides.stdout().starts_with("Running pdflatex")
    remove_state()
    wait(3s)
    expect slides.exit_code() is none and watcher.exit_code() is none
  })
}

test ".settle may be removed at any point in the work on an edit" {
  set_time_limit(120s)
  watching(watcher => {
    operation = each(1..=500)
    save("thesis.tex", "Edited")
    (_, removed) =
      sim.pause_at_file_operation(operation, 1m, () => wait(1s), _ => Removal.both.apply())
    if operation == 500 { expect removed is none }  // So no operation was left out.
    wait(3s)
    expect watcher.stderr() == "" and pdf() == "Edited" and run_once().exit_code == 2
  })
}

test ".settle may be removed again at any point while the watcher puts it back" {
  set_time_limit(120s)
  watching(watcher => {
    if each(false, true) { _ = tools_after("thesis.tex", `Text \slow`) }
    operation = each(1..=200)
    Removal.both.apply()
    (_, removed) =
      sim.pause_at_file_operation(operation, 1m, () => wait(900ms), _ => Removal.both.apply())
    if operation == 200 { expect removed is none }  // So no operation was left out.
    wait(15s)
    expect watcher.stderr() == "" and pdf() == "Text" and run_once().exit_code == 2
  })
}

// `rm -r` and `git clean` remove one file after another, in any order.
test "a pass that loses a file of the copy doesn't count, even if the lock is the last to go" {
  set_time_limit(120s)
  thesis = "Edited \\pause \\{each("input", "inputifthere")}\{a.tex}"
  with_thesis("Text", () => {
    var names: List<Text> = ["a.tex", "b.tex", "c.tex", "d.tex"]
    for name in names { save(name, "Chapter") }
    if each(false, true) { expect run_once().exit_code == 0 }
    save("thesis.tex", thesis)
    watcher = start_command("thesis.tex")
    wait(100ms * each(1..12))

    names.swap(0, each(0..names.size))
    for name in names {
      remove_file(".settle/thesis/work/{name}")
      wait(50ms)
    }

    remove_state()
    expect consistently(5s, () => pdf() is none | "Text" | "Edited Chapter")
    expect pdf() == "Edited Chapter" and watcher.exit_code() is none
  })
}
