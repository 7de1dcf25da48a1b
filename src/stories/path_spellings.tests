// The real main, when the thesis names a file of hers by some other path than its plain one.
import file_details
import server/scenarios { start_command, wait }
import ../support/scene {
  expect_restart_to_run_nothing, in_her_folder, pdf, run_once, save, stop, tools_after, with_thesis,
}

with scenarios

test "a save to a database that's named by its full path is built" {
  with_thesis(`\cite{coxeter} \bibliography{/here/refs}`, () => {
    expect run_once().exit_code == 0 and pdf() == "coxeter:1961"
    save("refs.bib", "coxeter:1969")
    expect run_once().exit_code == 0 and pdf() == "coxeter:1969"
  })
}

type Reader = latex | bibtex | biber

// A thesis that prints the file at `stem`.bib.
fn Reader.thesis(self, stem: Str) -> Text {
  match self {
    :latex => "\\input\{{stem}.bib}"
    :bibtex => "\\cite\{euclid} \\bibliography\{{stem}}"
    :biber => "\\addbibresource\{{stem}.bib}"
  }
}

fn expect_saves_to_be_built(thesis: Str) {
  with_thesis(thesis, () => {
    save("bib/books.bib", "euclid:1")
    in_her_folder(() => {
      file_details.make_symlink("/here", "/alias")
      file_details.make_symlink("/here/bib", "/shelf")
    })

    watcher = start_command("thesis.tex")
    wait(3s)
    expect pdf() == "euclid:1"
    _ = tools_after("bib/books.bib", "euclid:2")
    expect pdf() == "euclid:2" and tools_after("refs.bib", "Unread") == ""
    stop(watcher)
    expect_restart_to_run_nothing()

    save("bib/books.bib", "euclid:3")
    expect run_once().exit_code == 0 and pdf() == "euclid:3"
  })
}

test "a save is built whichever tool reads the file, and by whatever path" {
  stem = each(
    "bib/books",
    "./bib/../bib//books",
    "/here/bib/books",
    "/here//bib/books",
    "/alias/bib/books",
    "/shelf/books",
    "../../../bib/books",
  )
  expect_saves_to_be_built(each(Reader.all).thesis(stem))
}

test "a save to a database that the tool had to search for is built" {
  expect_saves_to_be_built(each(Reader.bibtex, Reader.biber).thesis(each("books", "bib/Books")))
}

test "a file that's named plainly isn't confused with its namesake" {
  with_thesis(each(Reader.all).thesis("books"), () => {
    save("books.bib", "euclid:1")
    save("old/books.bib", "euclid:0")
    expect run_once().exit_code == 0 and pdf() == "euclid:1"
    save("old/books.bib", "Edited")
    expect_restart_to_run_nothing()
  })
}

// A full path leads past the copy, so the pass sees her saves as she makes them.
test "a save that reached a pass by a full path isn't shown after she has undone it" {
  with_thesis(`\slow \input{/here/macros.tex}`, () => {
    save("macros.tex", "Kept")
    expect run_once().exit_code == 0
    save("thesis.tex", `Edited \slow \input{/here/macros.tex}`)
    _ = start_command("thesis.tex")
    wait(10s)
    _ = tools_after("macros.tex", "Undone")
    save("macros.tex", "Kept")
    wait(1m)
    expect pdf() == "Edited Kept"
  })
}

test "the PDF ends up without an undone save, whenever it comes and by whichever path it's read" {
  set_time_limit(120s)
  thesis = "\\slow \\input\{{each("macros.tex", "/here/macros.tex")}}"
  with_thesis(thesis, () => {
    save("macros.tex", "Kept")
    expect run_once().exit_code == 0
    save("thesis.tex", "Edited {thesis}")
    _ = start_command("thesis.tex")
    wait(9700ms + 100ms * each(0..8))
    save("macros.tex", "Undone")
    wait(each(1s, 5s, 15s))
    save("macros.tex", "Kept")
    wait(1m)
    expect pdf() == "Edited Kept"
  })
}
