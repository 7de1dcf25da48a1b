// The real main against a model, on theses that mix the ways of making a file.
import server/scenarios
import ../support/scene { list_steps, pdf, run_once, save, save_or_remove, tools_run, with_thesis }

with scenarios

// Each part has files of its own. Her old copies of them all say k:old.
table Part     | thesis: Str                                      | printed: Str {
  symbols      | `\copy{nls=nlo} \write{nlo=WORD} \inputifthere{nls}` | "WORD"
  noted_figure | `\breakifthere{f.pdf} \convert{f} \input{f.pdf}` | "WORD"
  plain_figure | `\copyifmissing{g.pdf=f.eps} \shelltime{g.log} \input{g.pdf}` | "WORD"
  plot         | `\inputifthere{plot} \copy{plot=f.eps}`          | "WORD"
  glossary     | `\write{glo=WORD} \inputifthere{gls}`            | "WORD"
  database     | `\writeifmissing{own.bib=WORD} \cite{k} \bibliography{own}` | "WORD"
  styled_index | `\index{WORD} \makeindex{Styled} \printindex`    | "Styled: WORD"
  usual_index  | `\index{WORD} \printindex`                       | "index: WORD"
  page_list    | `\copy{pages=page} \writepage{page=end} \inputifthere{pages}` | "PAGE"
  stamp        | `\writetime{stamp} Stamped`                      | "Stamped"
  reference    | `\figure{cited=end}`                             | "cited:PAGE"
}

type Word = one | two

data Draft { parts: List<Part>, word: Word, has_copies: Bool, has_step: Bool, is_fresh: Bool }
  where parts.size <= 6

type Drafts = List<Draft> where it.size <= 4

// A thesis has one index, and each other part at most once.
fn Draft.distinct_parts(self) -> List<Part> {
  var parts = List<Part>()
  for part in @parts {
    if not (part is :usual_index and @parts.has(:styled_index)) { parts.push_unique(part) }
  }

  parts
}

fn Draft.put_in_folder(self) {
  thesis = @distinct_parts().map(part => "{part.thesis} ").join("")
  save("thesis.tex", "Text {thesis.replace("WORD", "k:{@word.name}")}\\label\{end}")
  save("f.eps", "k:{@word.name}")
  list_steps([if @has_step { "gls : glo : cp glo gls" } else { "# None" }])
  for name in ["nlo", "nls", "f.pdf", "f.last", "plot", "glo"] {
    save_or_remove(name, if @has_copies { "k:old" } else { none })
  }
}

fn Draft.printed(self) -> Text {
  shown = @distinct_parts().filter(part => @has_step or part is not :glossary)
  "Text{shown.map(part => " {part.printed}").join("")}"
    .replace("WORD", "k:{@word.name}")
    .replace("PAGE", if @parts.has(:noted_figure) { "2" } else { "1" })
}

test "the PDF has just what the present parts make, whatever is mixed and whatever came before" (
  drafts: Drafts,
) {
  set_time_limit(120s)
  with_thesis("", () => {
    for draft in drafts {
      draft.put_in_folder()
      expect run_once("--shell sh {if draft.is_fresh { "--fresh" } else { "" }}").exit_code == 0
      expect pdf() == draft.printed()
      _ = tools_run()
      expect run_once("--shell sh").exit_code == 0 and tools_run() == ""
    }
  })
}
