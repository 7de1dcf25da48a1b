// The real main, when the thesis reads files that aren't in her folder.
import server/scenarios { remove_file, start_command, wait }
import ./stories {
  expect_restart_to_run_nothing, pdf, run_once, save, tools_after, tools_run, with_thesis,
}

with scenarios

test "a save to a database outside her folder is built" {
  with_thesis(`\cite{k} \bibliography{/library/refs}`, () => {
    save("/library/refs.bib", "k:Old")
    expect run_once().exit_code == 0 and tools_run() == "pdflatex bibtex pdflatex"
    save("/library/refs.bib", "k:New")
    expect run_once().exit_code == 0 and tools_run() == "bibtex pdflatex" and pdf() == "k:New"
    expect_restart_to_run_nothing()
    save("/library/refs.bib", "k:New")
    expect_restart_to_run_nothing()
  })
}

table Input | thesis: Str                            | path: Str             | tools: Str {
  macros    | `\input{/library/macros.tex}`          | "/library/macros.tex" | "pdflatex"
  above     | `\input{../../../../library/a.sty}`    | "/library/a.sty"      | "pdflatex"
  hidden    | `\input{/here/.macros}`                | "/here/.macros"       | "pdflatex"
  database  | `\cite{k} \bibliography{/library/all}` | "/library/all.bib"    | "bibtex pdflatex"
  resource  | `\addbibresource{/library/all.bib}`    | "/library/all.bib"    | "biber pdflatex"
}

type Act = edit_it | save_again | edit_neighbor | remove_and_replace | restart | edit_while_stopped
type Acts = List<Act> where it.size <= 5

test "the PDF has her last save, wherever the file is, and nothing else runs a tool" (
  input: Input,
  acts: Acts,
) {
  set_time_limit(120s)
  with_thesis(input.thesis, () => {
    var text = "k:first"
    save(input.path, text)
    var watcher = start_command("thesis.tex")
    wait(3s)
    for number, act in acts {
      _ = tools_run()
      if act is :edit_it | :remove_and_replace | :edit_while_stopped { text = "k:{number}" }
      match act {
        :edit_it => {
          save(input.path, text)
          wait(2s)
          expect tools_run() == input.tools
        }
        :save_again => expect tools_after(input.path, text) == ""
        :edit_neighbor => expect tools_after("/library/unread.bib", "{number}") == ""
        :remove_and_replace => {
          remove_file(input.path)
          wait(3s)
          expect watcher.stdout().ends_with("thesis.pdf was left as it was.\n")
          _ = tools_after(input.path, text)
        }
        :restart | :edit_while_stopped => {
          watcher.signal(:int)
          expect watcher.wait_for_exit(3s) == 130
          save(input.path, text)
          watcher = start_command("thesis.tex")
          wait(3s)
          expect tools_run() == if act is :restart { "" } else { input.tools }
        }
      }

      expect pdf() == text
    }
  })
}
