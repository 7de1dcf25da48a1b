// The real main, when started programs pass her text along through helpers that LaTeX never reads,
// and some helpers have the time in them.
import server/scenarios
import ../support/scene {
  expect_restart_to_run_nothing, pdf, run_once, save, tools_run, with_thesis,
}

with scenarios

type Word = radius | diameter

// How the word gets into the first of those files.
table Origin | thesis: Str         | file: Str    | prefix: Str {
  written    | `\write{list=WORD}` | "list"       | ""
  indexed    | `\index{WORD}`      | "thesis.ind" | "index: "
  nowhere    | `\newpage`          | "list"       | ""
}

table Stamp  | thesis: Str {
  no_stamp   | `\newpage`
  by_latex   | `\writetime{stamp.txt}`
  by_program | `\shelltime{stamp.txt}`
}

// With two programs, the second is started first, so each takes a pass.
data Draft { origin: Origin, word: Word, has_two_programs: Bool, stamp: Stamp, flips: Bool }
type Drafts = List<Draft> where it.size <= 4

fn Draft.text(self) -> Text {
  programs = if @has_two_programs {
    `\copy{shown=half} \copy{half=FILE}`
  } else {
    `\copy{shown=FILE}`
  }

  flip = if @flips { `\breakiffirst{a} \label{a}` } else { `\label{a}` }
  "Text {flip} {programs} {@origin.thesis} \\inputifthere\{shown} {@stamp.thesis}"
    .replace("FILE", @origin.file)
    .replace("WORD", @word.name)
}

// She may have all the files from a run by hand, so that the programs write just what hers have.
test "the PDF has her present word, and a file with the time neither keeps it back nor hides a flip" (
  by_hand: Word?,
  drafts: Drafts,
) {
  set_time_limit(120s)
  with_thesis("", () => {
    if by_hand is some(word) {
      for name in ["list", "half", "shown"] { save(name, word.name) }
    }

    for draft in drafts {
      save("thesis.tex", draft.text())
      result = run_once()
      if draft.flips {
        expect result.exit_code == 3 and result.stdout.contains("will never settle")
        expect result.stdout.contains("    a: page") and not result.stdout.contains("stamp.txt")
        continue
      }

      word = if draft.origin is :nowhere { by_hand } else { some(draft.word) }
      expect result.exit_code == 0
        and pdf() == "Text {draft.origin.prefix}{word?.name else ""}".trim()
      expect_restart_to_run_nothing()
    }
  })
}

test "a file with the time isn't named, even if a cycle's last pass was like none before it" {
  with_thesis("", () => {
    for name in ["list", "half", "shown"] { save(name, "diameter") }
    sound = Draft {
      origin: :written,
      word: :radius,
      has_two_programs: false,
      stamp: :no_stamp,
      flips: false,
    }

    save("thesis.tex", sound.text())
    expect run_once().exit_code == 0
    flipping = Draft {
      ..sound,
      word: :diameter,
      has_two_programs: true,
      stamp: :by_latex,
      flips: true,
    }

    save("thesis.tex", flipping.text())
    report = run_once().stdout
    expect report.contains("will never settle") and not report.contains("stamp.txt")
  })
}

// The pass that makes the figure lacks it, so the page moves and comes back each time.
test "a list whose page moves while a figure is made again isn't taken to have the time in it" {
  figure = `\breakifthere{f} \copyifmissing{f=refs.bib}`
  list = `\copy{shown=list} \writepage{list=a} \label{a} \inputifthere{shown}`
  with_thesis("Text {figure} {list}", () => {
    expect run_once().exit_code == 0 and pdf() == "Text 2"
  })
}

test "a file with the time doesn't hide a reference that its own figure keeps flipping" {
  with_thesis(`Text \shelltime{stamp.txt} \breakiffigurefirst{f} \figure{f=a} \label{a}`, () => {
    report = run_once().stdout
    expect report.contains("will never settle") and not report.contains("stamp.txt")
  })
}

const symbols =
  `\copy{thesis.nls=thesis.nlo} WORD \write{thesis.nlo=SYMBOL} \inputifthere{thesis.nls}`

test "a list that a started program makes from a file that LaTeX only writes has her last edit" {
  stamp = each("", ` \writetime{stamp.txt}`, ` \shelltime{stamp.txt}`)
  with_thesis("", () => {
    for (word, symbol) in [("One", "Radius"), ("Two", "Radius"), ("Two", "Diameter")] {
      save("thesis.tex", symbols.replace("WORD", word).replace("SYMBOL", symbol) + stamp)
      expect run_once().exit_code == 0 and pdf() == "{word} {symbol}"
      if (word, symbol) == ("Two", "Radius") and stamp == "" { expect tools_run() == "pdflatex" }
      expect_restart_to_run_nothing()
    }
  })
}

test "an unread helper is reported if it's all that's still changing when the passes run out" {
  with_thesis(symbols.replace("SYMBOL", "Radius"), () => {
    expect run_once().exit_code == 0
    save("thesis.tex", symbols.replace("SYMBOL", "Diameter"))
    result = run_once("--max-passes 1")
    expect result.exit_code == 3 and pdf() == "WORD Radius"
    expect result.stdout.contains("  thesis.nlo\n    line 1: Radius -> Diameter\n")
  })
}
