// The real main, when LaTeX's own pass makes the index or the bibliography.
import server/scenarios
import ../support/scene {
  expect_restart_to_run_nothing, pdf, run_once, save, tools_run, with_thesis,
}

with scenarios

test "the index is the one that LaTeX's pass makes, for as long as it does" {
  with_thesis(`\index{circle} One \makeindex{Styled} \printindex`, () => {
    expect run_once().exit_code == 0 and pdf() == "One Styled: circle"
    expect_restart_to_run_nothing()
    var text = `\index{circle} One`, word = "One"
    if each(true, false) {
      (text, word) = (`\index{circle} Two \index{circle}`, "Two")
      save("thesis.tex", text + ` \makeindex{Styled} \printindex`)
      expect run_once().exit_code == 0 and pdf() == "Two Styled: circle"
      expect not tools_run().contains("makeindex")
      expect_restart_to_run_nothing()
    }

    save("thesis.tex", text + ` \makeindex{Styled} \printindex \breakiffirst{a} \label{a}`)
    result = run_once()
    expect result.exit_code == 3 and result.stdout.contains("    a: page 1 -> page 2 -> page 1\n")
    expect not result.stdout.contains("thesis.ind")

    save("thesis.tex", text + ` \printindex`)
    expect run_once().exit_code == 0 and pdf() == "{word} index: circle"
    expect_restart_to_run_nothing()
  })
}

table Product  | asking: Str    | file: Str    | printing: Str               | usual: Str {
  index        | `\index{WORD}` | "thesis.ind" | `\printindex`               | "index: WORD"
  bibliography | `\cite{WORD}`  | "thesis.bbl" | `\bibliography{refs}`       | "WORD:entry"
  resource     | `\newpage`     | "thesis.bbl" | `\addbibresource{WORD.bib}` | "WORD:entry"
}

// What makes the file, and whether that comes before or after the thesis prints it.
table Maker      | before: Str             | after: Str {
  usual_tool     | `\newpage`              | `\newpage`
  program        | `\shell{FILE=Own:WORD}` | `\newpage`
  late_program   | `\newpage`              | `\shell{FILE=Own:WORD}`
  latex          | `\write{FILE=Own:WORD}` | `\newpage`
  noting_program | `\write{f.eps=Own:WORD} \convert{f} \copy{FILE=f.pdf}` | `\newpage`
}

type Word = circle | conic

// Asking twice changes what the usual tool reads, but not what it makes.
data Draft { maker: Maker, word: Word, asks_twice: Bool }
type Drafts = List<Draft> where it.size <= 4

fn Draft.text(self, product: Product) -> Text {
  asking = "{product.asking} ".repeat(if @asks_twice { 2 } else { 1 })
  "Text {asking}{@maker.before} {product.printing} {@maker.after}"
    .replace("FILE", product.file)
    .replace("WORD", @word.name)
}

test "the PDF has what the pass makes, or else what the usual tool does, whatever came before" (
  product: Product,
  drafts: Drafts,
) {
  set_time_limit(120s)
  with_thesis("", () => {
    save("refs.bib", "circle:entry conic:entry")
    for word in Word.all { save("{word.name}.bib", "{word.name}:entry") }
    for draft in drafts {
      save("thesis.tex", draft.text(product))
      printed = if draft.maker is :usual_tool { product.usual } else { "Own:WORD" }
      expect run_once().exit_code == 0
        and pdf() == "Text {printed.replace("WORD", draft.word.name)}"
      expect_restart_to_run_nothing()
    }
  })
}

test "a database outside her folder is watched, though it's the pass that makes the bibliography" {
  with_thesis(
    `Text \cite{k} \copy{thesis.bbl=/library/all.bib} \bibliography{/library/all}`,
    () => {
      for entry in ["k:Old", "k:New", "k:Newer"] {
        save("/library/all.bib", entry)
        expect run_once().exit_code == 0 and pdf() == "Text {entry}"
        expect_restart_to_run_nothing()
      }
    },
  )
}
