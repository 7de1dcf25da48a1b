// The real main, when the document stops writing a file that it still reads.
import sim
import server/scenarios { read_file, remove_file, start_command, wait }
import ../support/scene {
  expect_restart_to_run_nothing, pdf, run_once, save, save_or_remove, stop, tools_after, tools_run,
  with_thesis,
}

with scenarios

const writing = `Text \write{values.tex=made} \input{values.tex}`

test "a thesis that stops writing a file that it reads gets her own copy" {
  with_thesis(writing, () => {
    save("values.tex", "hers")
    watcher = start_command("thesis.tex")
    wait(3s)
    expect tools_run() == "pdflatex pdflatex" and pdf() == "Text made"
    expect tools_after("thesis.tex", `Text \input{values.tex}`) == "pdflatex pdflatex"
    expect pdf() == "Text hers" and read_file("values.tex") == "hers"
    stop(watcher)
    expect_restart_to_run_nothing()
  })
}

test "a thesis that stops writing a file that it needs fails if she has no copy" {
  with_thesis(writing, () => {
    expect run_once().exit_code == 0
    save("thesis.tex", `Edited \input{values.tex}`)
    result = run_once()
    expect result.exit_code == 1 and result.stdout.contains("File values.tex not found.")
    expect pdf() == "Text made"
  })
}

test "a thesis that stops writing a file settles without it, if it can do without" {
  with_thesis(writing, () => {
    expect run_once().exit_code == 0
    save("thesis.tex", `Text \inputifthere{values.tex}`)
    expect run_once().exit_code == 0 and pdf() == "Text"
    expect_restart_to_run_nothing()
  })
}

test "a save during either pass of dropping a leftover doesn't bring it back" {
  with_thesis(writing, () => {
    _ = start_command("thesis.tex")
    wait(3s)
    save("thesis.tex", `Slow \slow \inputifthere{values.tex}`)
    wait(each(5s, 15s))
    expect pdf() == "Text made"
    _ = tools_after("thesis.tex", `Quick \inputifthere{values.tex}`)
    expect pdf() == "Quick"
  })
}

test "a reference that flips is still reported after a leftover has gone" {
  with_thesis(writing, () => {
    expect run_once().exit_code == 0
    save("thesis.tex", `Text \inputifthere{values.tex} \breakiffirst{a} \label{a}`)
    result = run_once()
    expect result.exit_code == 3 and result.stdout.ends_with("""
      thesis.tex will never settle: pass 4 would repeat pass 2.
        thesis.aux
          a: page 1 -> page 2 -> page 1
      thesis.pdf was left as it was.

      """)
  })
}

test "BibTeX isn't run on what a leftover asked for" {
  with_thesis(`\cite{coxeter} \write{values.tex=\bibliography{old}} \input{values.tex}`, () => {
    save("values.tex", `\bibliography{refs}`)
    save("old.bib", "coxeter:1948")
    expect run_once().exit_code == 0 and pdf() == "coxeter:1948"
    remove_file("old.bib")
    save("thesis.tex", `\cite{coxeter} \input{values.tex}`)
    expect run_once().exit_code == 0 and pdf() == "coxeter:1961"
  })
}

test "a write-once file isn't kept if it was made from a leftover" {
  reading = `\input{values.tex} \input{figure}`
  with_thesis(`\write{values.tex=\writeifmissing{figure=made}} ` + reading, () => {
    save("values.tex", `\writeifmissing{figure=hers}`)
    expect run_once().exit_code == 0 and pdf() == "made"
    save("thesis.tex", reading)
    expect run_once().exit_code == 0 and pdf() == "hers"
    expect_restart_to_run_nothing()
  })
}

// `from_aux` writes by a command in the .aux file, so it does so once more after it's removed.
type Writes = each_pass | if_missing | from_aux | not_at_all

data Draft { writes: Writes, needs_file: Bool, has_copy: Bool }
type Drafts = List<Draft> where it.size <= 5

fn Draft.text(self, name: Str, word: Str) -> Text {
  reading = if @needs_file { "\\input\{{name}}" } else { "\\inputifthere\{{name}}" }
  match @writes {
    :each_pass => "{word} \\write\{{name}={word}} {reading}"
    :if_missing => "{word} \\writeifmissing\{{name}={word}} {reading}"
    :from_aux => "{word} \\writefromaux\{{name}={word}} \\inputifthere\{{name}}"
    :not_at_all => "{word} {reading}"
  }
}

// What the draft prints for someone who has never seen an earlier one, or none if it fails.
fn Draft.printed(self, name: Str, word: Str) -> Text? {
  has_copy = @has_copy and not name.ends_with(".aux")  // An .aux file is never a source.
  match @writes {
    :if_missing | :not_at_all if has_copy => "{word} hers"
    :not_at_all => if @needs_file { none } else { word }
    :each_pass | :if_missing | :from_aux => "{word} {word}"
  }
}

// Saves each draft in turn. With `is_reworded`, each has its own word, so an old file would show.
fn expect_no_trace_of_earlier(drafts: [Draft], name: Str, is_reworded: Bool) {
  with_thesis("", () => {
    var shown: Text? = none
    for number, draft in drafts {
      word = if is_reworded { "v{number}" } else { "same" }
      save("thesis.tex", draft.text(name, word))
      save_or_remove(name, if draft.has_copy { "hers" } else { none })

      printed = draft.printed(name, word)
      expect run_once().exit_code == if printed is none { 1 } else { 0 }
      if printed is not none {
        shown = printed
        expect_restart_to_run_nothing()
      }

      expect pdf() == shown
    }
  })
}

test "the PDF depends on the present sources alone, whatever came before" (
  drafts: Drafts,
  is_reworded: Bool,
) {
  set_time_limit(120s)
  expect_no_trace_of_earlier(drafts, sim.one_of(["values.tex", "values.aux"]), is_reworded)
}

test "each way of writing a file may follow each other" {
  set_time_limit(120s)
  drafts = [
    Draft { writes: each(Writes.all), needs_file: false, has_copy: each(false, true) },
    Draft { writes: each(Writes.all), needs_file: true, has_copy: each(false, true) },
  ]

  expect_no_trace_of_earlier(drafts, each("values.tex", "values.aux"), each(true, false))
}
