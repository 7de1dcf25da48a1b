// The real main, when a figure is only made if it's missing, and shows a reference.
import server/scenarios { read_file, write_file }
import ./stories { expect_restart_to_run_nothing, pdf, run_once, save, with_thesis }

with scenarios

// The figures that have been made since this was last asked.
fn figures_made() -> Text {
  made = (read_file(".settle/thesis/made") else "").replace("\n", " ")
  write_file(".settle/thesis/made", "")
  made
}

test "a figure cites what the text does, and is only made twice if that has moved" {
  thesis = `\figure{f=a} \label{a} \pageref{a}`
  with_thesis(thesis, () => {
    expect run_once().exit_code == 0 and pdf() == "f:1 page 1" and figures_made() == "f f"
    save("thesis.tex", "\\newpage {thesis}")
    expect run_once().exit_code == 0 and pdf() == "f:2 page 2" and figures_made() == "f f"
    expect_restart_to_run_nothing()
    save("thesis.tex", "\\newpage {thesis} Word")
    expect run_once().exit_code == 0 and pdf() == "f:2 page 2 Word" and figures_made() == "f"
  })
}

type Label = a | b

// A tall figure takes a page, except in the pass that makes it.
data Figure { shows: Label, is_tall: Bool, has_time: Bool }
data Draft { has_preface: Bool, figures: List<Figure> } where figures.size <= 3
type Drafts = List<Draft> where it.size <= 3

fn Draft.text(self) -> Text {
  var text = if @has_preface { `\newpage \label{a}` } else { `\label{a}` }
  for at, figure in @figures {
    if figure.is_tall { text += " \\breakifthere\{f{at}}" }
    text += " \\{if figure.has_time { "timed" } else { "" }}figure\{f{at}={figure.shows.name}}"
  }

  text + ` \label{b} \pageref{b}`
}

fn Draft.page_of(self, label: Label) -> Int {
  first = if @has_preface { 2 } else { 1 }
  if label is :a { first } else { first + @figures.count(figure => figure.is_tall) }
}

fn Draft.printed(self) -> Text {
  List.filled_by(@figures.size, at => "f{at}:{@page_of(@figures[at].shows)} ").join("")
    + "page {@page_of(:b)}"
}

fn pdf_without_times() -> Text {
  (pdf() else "").split(' ').map(word => word.cut('@').0).join(" ")
}

test "every figure cites the final page, whatever came before and whatever the figures move" (
  drafts: Drafts,
) {
  set_time_limit(120s)
  with_thesis("", () => {
    for draft in drafts {
      save("thesis.tex", draft.text())
      expect run_once().exit_code == 0 and pdf_without_times() == draft.printed()
      expect figures_made().words().count() <= 2 * draft.figures.size
      expect_restart_to_run_nothing()

      save("thesis.tex", "{draft.text()} Word")
      expect run_once().exit_code == 0 and pdf_without_times() == "{draft.printed()} Word"
      expect figures_made().words().count() == draft.figures.size
    }
  })
}
