// The real main, when the thesis reads files that aren't in her folder.
import file_details
import io
import tasks
import server/scenarios { remove_file, start_command, wait }
import ../support/scene {
  expect_restart_to_run_nothing, in_her_folder, pdf, run_once, save, stop, tools_after, tools_run,
  with_thesis,
}

with scenarios

test "a save to a database outside her folder is built" {
  with_thesis(`\cite{k} \bibliography{/library/refs}`, () => {
    save("/library/refs.bib", "k:Old")
    expect run_once().exit_code == 0 and tools_run() == "pdflatex bibtex pdflatex"
    save("/library/refs.bib", "k:New")
    expect run_once().exit_code == 0 and tools_run() == "bibtex pdflatex" and pdf() == "k:New"
    expect_restart_to_run_nothing()
    save("/library/refs.bib", "k:New")
    expect_restart_to_run_nothing()
  })
}

table Input | thesis: Str                            | path: Str             | tools: Str {
  macros    | `\input{/library/macros.tex}`          | "/library/macros.tex" | "pdflatex"
  above     | `\input{../../../../library/a.sty}`    | "/library/a.sty"      | "pdflatex"
  hidden    | `\input{/here/.macros}`                | "/here/.macros"       | "pdflatex"
  database  | `\cite{k} \bibliography{/library/all}` | "/library/all.bib"    | "bibtex pdflatex"
  resource  | `\addbibresource{/library/all.bib}`    | "/library/all.bib"    | "biber pdflatex"
}

type Act = edit_it | save_again | edit_neighbor | remove_and_replace | restart | edit_while_stopped
type Acts = List<Act> where it.size <= 5

test "the PDF has her last save, wherever the file is, and nothing else runs a tool" (
  input: Input,
  acts: Acts,
) {
  set_time_limit(120s)
  with_thesis(input.thesis, () => {
    var text = "k:first"
    save(input.path, text)
    var watcher = start_command("thesis.tex")
    wait(3s)
    for number, act in acts {
      _ = tools_run()
      if act is :edit_it | :remove_and_replace | :edit_while_stopped { text = "k:{number}" }
      match act {
        :edit_it => {
          save(input.path, text)
          wait(2s)
          expect tools_run() == input.tools
        }
        :save_again => expect tools_after(input.path, text) == ""
        :edit_neighbor => expect tools_after("/library/unread.bib", "{number}") == ""
        :remove_and_replace => {
          remove_file(input.path)
          wait(3s)
          expect watcher.stdout().ends_with("thesis.pdf was left as it was.\n")
          _ = tools_after(input.path, text)
        }
        :restart | :edit_while_stopped => {
          stop(watcher)
          save(input.path, text)
          watcher = start_command("thesis.tex")
          wait(3s)
          expect tools_run() == if act is :restart { "" } else { input.tools }
        }
      }

      expect pdf() == text
    }
  })
}

test "a device and a cache that the run writes aren't inputs, however the cache is spelled" {
  written = each("/cache/fonts", "/alias//fonts")
  thesis = `\peek{/dev/null} \peek{/cache/fonts} \input{/library/macros.tex}`
  with_thesis("{thesis} \\writetime\{{written}}", () => {
    save("/cache/fonts", "Old")
    save("/library/macros.tex", "New")
    in_her_folder(() => file_details.make_symlink("/cache", "/alias"))
    expect run_once().exit_code == 0 and tools_run() == "pdflatex pdflatex"
    save("/cache/fonts", "Another")
    expect_restart_to_run_nothing()

    _ = start_command("thesis.tex")
    wait(3s)
    save("/library/draft", "Newer")
    in_her_folder(() => io.rename("/library/draft", "/library/macros.tex"))
    wait(20s)
    expect tools_run() == "pdflatex" and pdf() == "Newer"
  })
}

test "a cache that only one pass writes isn't an input, though the last build only read it" {
  with_thesis(`Text \peek{/cache/fonts}`, () => {
    save("/cache/fonts", "Old")
    save("fonts.tex", `\writetime{/cache/fonts}`)
    expect run_once().exit_code == 0
    once = each(`\inputunless{list=fonts.tex} \write{list}`, `\label{a} \includeiffirst{a=fonts}`)
    save("thesis.tex", `Text \peek{/cache/fonts} ` + once)
    result = run_once()
    expect result.exit_code == 0 and not result.stdout.contains("Starting again")
    save("/cache/fonts", "Another")
    expect_restart_to_run_nothing()
  })
}

test "a style that's named by its full path is an input" {
  with_thesis(`\cite{coxeter} \bibliographystyle{/library/house} \bibliography{refs}`, () => {
    save("/library/house.bst", "One")
    _ = start_command("thesis.tex")
    wait(3s)
    expect tools_run() == "pdflatex bibtex pdflatex"
    expect tools_after("/library/house.bst", "Two") == "bibtex"
  })
}

test "each database beside a pattern with a full path is an input" {
  with_thesis(`\addbibresource{/library/*.bib}`, () => {
    save("/library/a.bib", "a")
    _ = start_command("thesis.tex")
    wait(3s)
    _ = tools_run()
    expect tools_after("/library/notes.txt", "Unread") == ""
    expect tools_after(each("/library/a.bib", "/library/b.bib"), "b").contains("biber")
  })
}

test "a first run that fails or hangs is mended by a save outside her folder" {
  (input, broken) = each((Input.macros, `\error`), (Input.macros, `\loop`), (Input.database, ""))
  with_thesis(input.thesis, () => {
    if not broken.is_empty() { save(input.path, broken) }
    _ = start_command("thesis.tex")
    wait(3s)
    expect pdf() is none
    _ = tools_after(input.path, "k:Mended")
    expect pdf() == "k:Mended"
  })
}

test "a file that the thesis can do without is read again when it comes back" {
  with_thesis(`Text \inputifthere{/library/macros.tex}`, () => {
    for word in ["One", "Two"] {
      save("/library/macros.tex", word)
      expect run_once().exit_code == 0 and pdf() == "Text {word}"
      remove_file("/library/macros.tex")
      expect run_once().exit_code == 0 and pdf() == "Text"
      expect_restart_to_run_nothing()
    }
  })
}

test "a save is noticed within two seconds, even if her folder is never quiet" {
  with_thesis(Input.macros.thesis, () => {
    save(Input.macros.path, "Old")
    _ = start_command("thesis.tex")
    wait(3s)
    save(Input.macros.path, "New")
    for count in 0..15 {
      wait(100ms)
      save("refs.bib", "{count}")
    }

    expect pdf() == "New"
  })
}

test "half of a save outside her folder isn't shown" {
  with_thesis(Input.macros.thesis, () => {
    save(Input.macros.path, "Old")
    _ = start_command("thesis.tex")
    wait(3s)
    in_her_folder(() => {
      file = io.open_to_write("/library/macros.tex")
      file.write_at(0, "First\n")
      _ = tasks.sleep(5s)
      expect io.read_text("thesis.pdf") == "Old"
      file.add("Second\n")
    })

    wait(3s)
    expect pdf() == "First Second"
  })
}

test "a file that a started program rewrites can be ignored by its full path, or its folder's" {
  path = each("/library/rev.tex", "../../../../library/rev.tex", "/shelf/rev.tex")
  with_thesis("\\shell\{/library/rev.tex=r42} \\input\{{path}}", () => {
    save("/library/other.tex", "Unread")
    in_her_folder(() => file_details.make_symlink("/library", "/shelf"))
    option = "--ignore {each("/library/rev.tex", "/library", "//library/./", "/shelf", "/")}"
    expect run_once(option).exit_code == 0 and pdf() == "r42"
    expect run_once(option).stdout == "thesis.pdf is up to date.\n"
  })
}

test "a file beside an ignored path, or one of hers below it, is still an input" {
  (path, option) = each(("/library/a.tex", "--ignore /lib"), ("/here/.macros", "--ignore /"))
  with_thesis("\\input\{{path}}", () => {
    for text in ["Old", "New"] {
      save(path, text)
      expect run_once(option).exit_code == 0 and pdf() == text
    }
  })
}

test "a save to an ignored file is built once it's no longer ignored" {
  with_thesis(`\input{/library/a.tex}`, () => {
    for text in ["Old", "New"] {
      save("/library/a.tex", text)
      expect run_once("--ignore /library").exit_code == 0 and pdf() == "Old"
    }

    expect run_once().exit_code == 0 and pdf() == "New"
    expect_restart_to_run_nothing()
  })
}
