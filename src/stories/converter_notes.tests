// The real main, when a started program converts a figure, and may keep a note of what it saw.
import server/scenarios { read_file, start_command, wait }
import ../support/scene {
  expect_restart_to_run_nothing, pdf, run_once, save, save_or_remove, tools_run, with_thesis,
}

with scenarios

test "a figure that's only converted when it differs from a note is her present drawing" {
  with_thesis(`One \convert{f} \input{f.pdf}`, () => {
    hers: Str? = each(some("Old"), none)
    save("f.eps", "Old")
    if hers is some(text) {
      for name in ["f.pdf", "f.last"] { save(name, text) }
    }

    expect run_once().exit_code == 0 and pdf() == "One Old"
    expect_restart_to_run_nothing()
    save("f.eps", "New")
    for (word, option) in [("One", ""), ("Two", ""), ("Two", "--fresh")] {
      save("thesis.tex", "{word} " + `\convert{f} \input{f.pdf}`)
      result = run_once(option)
      expect result.exit_code == 0 and pdf() == "{word} New" and not result.stdout.contains("fail")
      expect_restart_to_run_nothing()
    }

    expect read_file("f.pdf") == hers and read_file("f.last") == hers
    save("thesis.tex", `Two \input{f.pdf}`)
    expect run_once().exit_code == if hers is none { 1 } else { 0 }
    expect pdf() == "Two {hers else "New"}"
  })
}

// `lagging` needs a file of the pass before, which looks just like a note.
table Converter | thesis: Str                                     | leaves_hers: Bool {
  noting        | `\convert{f}`                                   | false
  of_helper     | `\write{g.eps=DRAWING} \convert{g} \copy{f.pdf=g.pdf}` | false
  each_pass     | `\copy{f.pdf=f.eps}`                            | false
  if_missing    | `\copyifmissing{f.pdf=f.eps} \shelltime{f.log}` | true
  lagging       | `\copyifmissing{f.pdf=half} \copy{half=f.eps}`  | true
  no_converter  | `\shelltime{f.log}`                             | true
}

type Drawing = circle | conic

// She may have a conversion of her own, with its note.
data Draft {
  converter: Converter,
  drawing: Drawing,
  hers: Drawing?,
  needs_figure: Bool,
  has_typo: Bool,
}

type Drafts = List<Draft> where it.size <= 4

fn Draft.put_in_folder(self) {
  save("f.eps", @drawing.name)
  for name in ["f.pdf", "f.last"] { save_or_remove(name, @hers?.name) }

  // The figure takes a page, so a pass that lacks it moves the label.
  reading = if @needs_figure { `\input{f.pdf}` } else { `\inputifthere{f.pdf}` }
  thesis = "Text {@converter.thesis.replace("DRAWING", @drawing.name)} {reading}"
    + ` \breakifthere{f.pdf} \label{a} \pageref{a}`
  save("thesis.tex", if @has_typo { "\\error {thesis}" } else { thesis })
}

// Returns none if LaTeX has to fail.
fn Draft.printed(self) -> Text? {
  if @has_typo { return none }
  if @converter.leaves_hers and @hers is some(hers) { return "Text {hers.name} page 2" }
  if @converter is not :no_converter { return "Text {@drawing.name} page 2" }
  if @needs_figure { none } else { "Text page 1" }
}

test "the PDF has what the present converter makes of her present drawing, whatever came before" (
  drafts: Drafts,
) {
  set_time_limit(120s)
  with_thesis("", () => {
    var shown: Text? = none
    for draft in drafts {
      draft.put_in_folder()
      expect run_once().exit_code == if draft.printed() is none { 1 } else { 0 }
      if draft.printed() is some(printed) {
        shown = printed
        expect_restart_to_run_nothing()
      }

      expect pdf() == shown
    }
  })
}

test "a save during any pass doesn't leave the note without its figure" {
  thesis = `\slow \convert{f} \inputifthere{f.pdf}`
  with_thesis("One {thesis}", () => {
    save("f.eps", "New")
    if each(false, true) {
      for name in ["f.pdf", "f.last"] { save(name, "Old") }
    }

    _ = start_command("thesis.tex")
    wait(5s + 10s * each(0..6))
    save("thesis.tex", "Two {thesis}")
    wait(2m)
    expect pdf() == "Two New"
  })
}

test "an edit to the text takes two passes with a plain converter, and six with one that notes" {
  (converter, passes) = each((`\copyifmissing{f.pdf=f.eps}`, 2), (`\convert{f}`, 6))
  with_thesis("One {converter} \\input\{f.pdf}", () => {
    save("f.eps", "Figure")
    expect run_once().exit_code == 0
    _ = tools_run()
    save("thesis.tex", "Two {converter} \\input\{f.pdf}")
    expect run_once().exit_code == 0 and pdf() == "Two Figure"
    expect tools_run() == "pdflatex ".repeat(passes).trim()
  })
}
