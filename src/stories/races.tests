// The author saves at awkward moments while the real main is at work.
import io
import sim
import server/scenarios { run_command, start_command, wait }
import ../support/scene { in_her_folder, pdf, save, with_thesis }

with scenarios

test "a checkout at any point in a run never gives a mix of two versions" {
  set_time_limit(120s)
  with_thesis(`\input{a.tex} \input{b.tex}`, () => {
    save("a.tex", "Old")
    save("b.tex", "Old")
    operation = each(1..=800)
    (result, checkout) = sim.pause_at_file_operation(
      operation,
      1m,
      () => run_command("thesis.tex --once"),
      _ => {
        save("a.tex", "New")
        save("b.tex", "New")
      },
    )

    if operation == 800 { expect checkout is none }  // So no operation was left out.
    expect result.exit_code == 0 and pdf() is "Old Old" | "New New"
    expect run_command("thesis.tex --once").exit_code == 0
    expect pdf() == if checkout is none { "Old Old" } else { "New New" }
  })
}

test "a file that's cut short during the first scan doesn't end the program" {
  with_thesis("Text", () => {
    (result, _) = sim.pause_at_file_operation(
      each(1..=60),
      1m,
      () => run_command("thesis.tex --once"),
      _ => in_her_folder(() => io.open_to_write("refs.bib").resize(0)),
    )

    expect result.stderr == "" and pdf() == "Text"
  })
}

table Change | printed: Str {
  cut_short  | "Text O"
  lengthened | "Text Older"
  removed    | "Text"
}

test "a change in place at any point in a run gives the old document or the new one" {
  set_time_limit(120s)
  change = each(Change.all)
  with_thesis(`Text \inputifthere{a.tex}`, () => {
    save("a.tex", "Old")
    operation = each(1..=720)
    (result, changed) = sim.pause_at_file_operation(
      operation,
      1m,
      () => run_command("thesis.tex --once"),
      _ => in_her_folder(() => match change {
        :cut_short => io.open_to_write("a.tex").resize(1)
        :lengthened => io.open_to_write("a.tex").add("er")
        :removed => io.remove("a.tex")
      }),
    )

    if operation == 720 { expect changed is none }  // So no operation was left out.
    expect result.stderr == "" and result.exit_code == 0
    expect pdf() == "Text Old" or pdf() == change.printed
  })
}

table Chapter | commands: Str                    | printed: Str? {
  plain       | `\label{end}`                    | "page 1"
  longer      | `\newpage \label{end}`           | "page 2"
  slow        | `\slow \label{end}`              | "page 1"
  packaged    | `\usepackage`                    | "page ??"
  indexed     | `\index{x} \label{end}`          | "page 1 index: x"
  broken      | `\label{end} \error`             | none
  flipping    | `\breakiffirst{end} \label{end}` | none
}

table Pause | ticks: Int {
  no_pause  | 0
  brief     | 1
  long      | 8
}

type Edit = chapter(Chapter) | bibliography | notes
type Edits = List<(Edit, Pause)> where it.size <= 6

// The model is what each version prints. Every save has its own number, so a mix of two would show.
test "whatever she saves, she sees only good versions, in order, and in the end her last" (
  edits: Edits,
) {
  set_time_limit(120s)
  with_thesis(
    `\input{chapter.tex} \cite{coxeter} \bibliography{refs} \pageref{end} \printindex`,
    () => {
      var chapter = Chapter.plain, chapter_number = 0, year = 1961
      var good_versions: List<Text> = ["c0 coxeter:1961 page 1"]
      save("chapter.tex", "c0 {chapter.commands}")
      watcher = start_command("thesis.tex")
      wait(3s)

      for at, (change, pause) in edits {
        match change {
          :chapter(next) => {
            (chapter, chapter_number) = (next, at + 1)
            save("chapter.tex", "c{chapter_number} {chapter.commands}")
          }
          :bibliography => {
            year += 1
            save("refs.bib", "coxeter:{year}")
          }
          :notes => save("notes.txt", "{at}")
        }

        if chapter.printed is some(rest) {
          good_versions.push("c{chapter_number} coxeter:{year} {rest}")
        }

        for _ in 0..pause.ticks {
          wait(250ms)
          position =
            good_versions.find(pdf() else "none") else panic("it shows {pdf() else "nothing"}")
          good_versions.remove_range(0, position)
        }
      }

      wait(1m)
      if chapter.printed is none {
        expect good_versions.has(pdf() else "none")
        expect watcher.stdout().ends_with("thesis.pdf was left as it was.\n")
      } else {
        expect pdf() == good_versions.last()
      }

      expect watcher.exit_code() is none
    },
  )
}
