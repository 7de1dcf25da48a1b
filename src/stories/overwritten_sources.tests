// The real main, when LaTeX overwrites a file of which the author has her own copy.
import sim
import server/scenarios { read_file, remove_file, start_command, wait, write_file }
import ../support/scene {
  expect_restart_to_run_nothing, lists_found, pdf, run_once, save, stop, tools_after, tools_run,
  with_thesis,
}

with scenarios

const thesis = `\listof{thesis.loa} \algorithm{Euclid}`

// Begins the story once the thesis has settled, with `hers` in her thesis.loa.
fn settled_over(hers: Str, story: fn()) {
  with_thesis(thesis, () => {
    write_file("thesis.loa", hers)
    expect run_once().exit_code == 0 and tools_run() == "pdflatex pdflatex"
    expect lists_found() == "[{hers}] [Euclid ... 1]" and pdf() == "Euclid ... 1"
    story()
  })
}

test "a restart runs nothing after LaTeX overwrites a source, and her copy stays as it was" {
  settled_over("Old ... 9", () => {
    expect_restart_to_run_nothing()
    expect read_file("thesis.loa") == "Old ... 9"
  })
}

test "ten small edits take ten passes, though LaTeX overwrites a source" {
  settled_over("Old ... 9", () => {
    _ = start_command("thesis.tex")
    wait(3s)
    for number in 0..10 {
      expect tools_after("thesis.tex", "{thesis} word{number}") == "pdflatex"
      expect pdf() == "Euclid ... 1 word{number}"
    }
  })
}

test "undoing a typo runs nothing, though LaTeX overwrites a source" {
  settled_over("Old ... 9", () => {
    watcher = start_command("thesis.tex")
    wait(3s)
    _ = tools_after("thesis.tex", "{thesis} \\error")
    expect watcher.stdout().ends_with("thesis.pdf was left as it was.\n")
    expect tools_after("thesis.tex", thesis) == "" and pdf() == "Euclid ... 1"
    expect read_file("thesis.loa") == "Old ... 9"
  })
}

test "a pass that's stopped leaves nothing over her copy, and saving that copy stops a pass" {
  settled_over("Old ... 9", () => {
    _ = start_command("thesis.tex")
    wait(3s)
    expect tools_after("thesis.tex", "{thesis} \\slow") == "pdflatex"
    expect tools_after("thesis.tex", "{thesis} \\slow Again") == "pdflatex"
    expect tools_after("thesis.loa", "Other") == "pdflatex"
    wait(30s)
    expect lists_found() == "[Euclid ... 1] [Euclid ... 1] [Other] [Euclid ... 1]"
    expect pdf() == "Euclid ... 1 Again"
  })
}

test "the next pass finds her new copy, or none if she has removed it" {
  settled_over("Old ... 9", () => {
    watcher = if each(true, false) { start_command("thesis.tex") } else { none }
    wait(3s)
    hers = each("Other ... 9", "")
    if hers.is_empty() { remove_file("thesis.loa") } else { write_file("thesis.loa", hers) }
    if watcher is some(running) {
      wait(3s)
      stop(running)
    } else {
      expect run_once().exit_code == 0
    }

    expect lists_found() == "[{hers}] [Euclid ... 1]" and pdf() == "Euclid ... 1"
    expect_restart_to_run_nothing()
  })
}

test "a list that LaTeX writes may move away from her copy and come back to it" {
  settled_over("Euclid ... 1", () => {
    save("thesis.tex", "{thesis} \\algorithm\{Pappus}")
    expect run_once().exit_code == 0 and tools_run() == "pdflatex pdflatex"
    expect pdf() == "Euclid ... 1 Pappus ... 1"
    expect_restart_to_run_nothing()

    save("thesis.tex", thesis)
    expect run_once().exit_code == 0 and tools_run() == "pdflatex pdflatex"
    expect pdf() == "Euclid ... 1"
    expect_restart_to_run_nothing()
  })
}

test "she may make a folder where LaTeX used to write a file" {
  with_thesis(`Text \write{plots=made}`, () => {
    expect run_once().exit_code == 0
    save("plots/conic.tex", "Conic")
    save("thesis.tex", `\input{plots/conic.tex}`)
    expect run_once().stderr == "" and pdf() == "Conic"
    expect_restart_to_run_nothing()
  })
}

const flipping = `\listof{thesis.loa} \breakiffirst{a} \label{a} \algorithm{Euclid}`

test "a report shows a value that equals her copy, as it does when she has none" {
  with_thesis(flipping, () => {
    if each(false, true) { write_file("thesis.loa", "Euclid ... 1") }
    result = run_once()
    expect result.exit_code == 3
    expect result.stdout.contains(
      "  thesis.loa\n    line 1: Euclid ... 1 -> Euclid ... 2 -> Euclid ... 1\n"
    )
  })
}

table Entries | commands: Str                 | list: Str {
  euclid      | `\algorithm{Euclid}`          | "Euclid ... 1"
  moved       | `\newpage \algorithm{Euclid}` | "Euclid ... 2"
  pappus      | `\algorithm{Pappus}`          | "Pappus ... 1"
}

// Her copy is drawn from the lists that LaTeX writes, so that the two are often equal.
type Act = set_entries(Entries) | reword | toggle_typo | save_copy(Entries) | remove_copy | restart
type Acts = List<Act> where it.size <= 6

// All that she has in her folder. An empty `hers` stands for no file.
data Folder { entries: Entries = :euclid, word: Int = 0, has_typo: Bool = false, hers: Text }

// The model: the lists that the passes find in `now`, after the thesis settled in `good`.
fn lists_due(good: Folder, now: Folder) -> Text {
  first = if now.hers == good.hers { good.entries.list } else { now.hers[..] }
  if now.has_typo { return "[{first}] [{now.hers}]" }  // It's tried again from nothing.
  if first != now.entries.list { return "[{first}] [{now.entries.list}]" }
  if (now.entries, now.word) == (good.entries, good.word) { "" } else { "[{first}]" }
}

test "a pass finds what the good passes wrote until her copy changes, and no pass is wasted" (
  acts: Acts,
  first_copy: Entries,
) {
  set_time_limit(120s)
  name = sim.one_of(["thesis.loa", "values.tex", "lists/all"])
  with_thesis("\\listof\{{name}} {Entries.euclid.commands} word0", () => {
    var now = Folder { hers: first_copy.list }, good = copy now
    write_file("lists/other", "")
    write_file(name, now.hers)
    expect run_once().exit_code == 0
    _ = lists_found()

    for act in acts {
      match act {
        :set_entries(entries) => now.entries = entries
        :reword => now.word += 1
        :toggle_typo => now.has_typo = not now.has_typo
        :save_copy(entries) => {
          now.hers = entries.list
          write_file(name, now.hers)
        }
        :remove_copy => if not replace(edit now.hers, "").is_empty() { remove_file(name) }
        :restart => {}
      }

      typo = if now.has_typo { ` \error` } else { "" }
      save("thesis.tex", "\\listof\{{name}} {now.entries.commands} word{now.word}{typo}")
      expect run_once().exit_code == if now.has_typo { 1 } else { 0 }
      expect lists_found() == lists_due(good, now)
      if not now.has_typo { good = now }
      expect pdf() == "{good.entries.list} word{good.word}"
      expect (read_file(name) else "") == now.hers
    }
  })
}

// The report is compared with the stand-in's own notes, whichever way the attempt ends.
test "a report shows the lists that the passes found, whatever her copy holds" {
  set_time_limit(120s)
  with_thesis(thesis, () => {
    if each(false, true) {
      save("thesis.tex", "{thesis} \\label\{a}")
      expect run_once().exit_code == 0
      _ = lists_found()
    }

    save("thesis.tex", flipping)
    write_file("thesis.loa", each(Entries.all).list)
    limit = each(1, 2, 3, 20)
    result = run_once("--max-passes {limit}")
    expect result.exit_code == 3

    // A report covers the last two passes, since that is also the length of this cycle.
    var lists = lists_found().trim_chars(ascii_set("[]")).split_text("] [").map(list => copy list)
    lists.push(read_file(".settle/thesis/work/thesis.loa") else panic("a pass wrote it"))
    shown = lists.last_items(3)
    if shown.all(list => list == shown[0]) {
      expect not result.stdout.contains("thesis.loa")
    } else {
      expect result.stdout.contains("  thesis.loa\n    line 1: {shown.join(" -> ")}\n")
    }
  })
}
