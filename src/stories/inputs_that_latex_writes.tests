// The real main, when LaTeX writes a file that only a step or another tool reads.
import server/scenarios { read_file, remove_file, start_command, wait }
import ../support/scene {
  build_with_steps, expect_restart_to_run_nothing, list_steps, pdf, run_once, save, save_or_remove,
  stop, tools_run, with_thesis,
}

with scenarios

// `line` is the step that has the file read, or with `is_instead`, the one that keeps it from that.
table Reader  | file: Str    | thesis: Str                   | line: Str                                   | is_instead: Bool {
  first_input | "thesis.glo" | `\inputifthere{out}`          | "out : thesis.glo : cp thesis.glo out"      | false
  later_input | "style"      | `\inputifthere{out}`          | "out : refs.bib style : cp style out"       | false
  pattern     | "a.glo"      | `\inputifthere{a.gls}`        | "%.gls : %.glo : cp $1.glo $1.gls"          | false
  bibtex      | "own.bib"    | `\cite{k} \bibliography{own}` | "thesis.bbl : refs.bib : true > thesis.bbl" | true
  biber       | "own.bib"    | `\addbibresource{own.bib}`    | "thesis.bbl : refs.bib : true > thesis.bbl" | true
}

table Hers | text: Str? {
  missing  | none
  stale    | "k:Old"
  same     | "k:Written"
}

data Folder { hers: Hers, is_read: Bool, restarts: Bool }
type Folders = List<Folder> where it.size <= 4

fn Folder.put(self, reader: Reader) {
  save_or_remove(reader.file, @hers.text)
  list_steps([if @is_read != reader.is_instead { reader.line } else { "# None" }])
}

test "a step or a tool gets what LaTeX writes, whatever she does with her copy and whenever" (
  reader: Reader,
  first: Hers,
  folders: Folders,
) {
  set_time_limit(120s)
  with_thesis("Text \\write\{{reader.file}=k:Written} {reader.thesis}", () => {
    var last = Folder { hers: first, is_read: reader.is_instead, restarts: false }
    last.put(reader)
    var watcher = start_command("thesis.tex --shell sh")
    wait(3s)
    for folder in folders {
      _ = tools_run()
      if folder.restarts { stop(watcher) }
      folder.put(reader)
      if folder.restarts { watcher = start_command("thesis.tex --shell sh") }
      wait(3s)
      expect pdf() == if folder.is_read { "Text k:Written" } else { "Text" }
      expect not watcher.stdout().contains("left as it was")
      if not (folder.is_read or last.is_read) { expect tools_run() == "" }
      last = folder
    }
  })
}

test "a step gets what LaTeX writes once another step's output stops hiding the file" {
  with_thesis(`Text \write{a=Step} \inputifthere{out}`, () => {
    list_steps(["x : a : cp a x", "out : x : cp x out"])
    _ = build_with_steps()
    expect pdf() == "Text Step"
    save("thesis.tex", `Text \write{x=Written} \inputifthere{out}`)
    _ = build_with_steps()
    expect pdf() == "Text Written"
  })
}

table Product  | thesis: Str                   | file: Str    | printed: Str {
  bibliography | `\cite{k} \bibliography{own}` | "own.bib"    | "k:WORD"
  resource     | `\addbibresource{own.bib}`    | "own.bib"    | "k:WORD"
  index        | `\index{circle} \printindex`  | "thesis.mst" | "k:WORD: circle"
}

test "a database or a style that's written when it's missing is used" {
  product = each(Product.all)
  with_thesis("", () => {
    for word in ["Coxeter", "Hilbert"] {
      save("thesis.tex", "\\writeifmissing\{{product.file}=k:{word}} {product.thesis}")
      expect run_once().exit_code == 0 and pdf() == product.printed.replace("WORD", word)
      expect read_file(product.file) is none
      expect_restart_to_run_nothing()
    }

    save("thesis.tex", product.thesis)
    result = run_once()
    if product is :index {
      expect result.exit_code == 0 and pdf() == "index: circle"
    } else {
      expect result.exit_code == 1 and result.stdout.contains("I couldn't open own.bib")
    }
  })
}

test "an edit to the text doesn't run BibTeX, though its write-once database is made again" {
  citing = `\writeifmissing{own.bib=k:Coxeter} \cite{k} \bibliography{own}`
  with_thesis("One {citing}", () => {
    expect run_once().exit_code == 0
    _ = tools_run()
    save("thesis.tex", "Two {citing}")
    expect run_once().exit_code == 0 and tools_run() == "pdflatex pdflatex"
    expect pdf() == "Two k:Coxeter"
  })
}

// Only `if_missing` records looking at the file.
table Writer   | thesis: Str                      | replaces_hers: Bool {
  each_pass    | `\write{FILE=k:WORD}`            | true
  if_missing   | `\writeifmissing{FILE=k:WORD}`   | false
  unless_there | `\writeunlessthere{FILE=k:WORD}` | false
  program      | `\shell{FILE=k:WORD}`            | true
  program_once | `\copyifmissing{FILE=WORD}`      | false
  nobody       | `\newpage`                       | false
}

type Author = coxeter | hilbert
data Draft { writer: Writer, author: Author, has_copy: Bool }
type Drafts = List<Draft> where it.size <= 4

test "a tool has the file that the present thesis writes, however it does and whatever came before" (
  product: Product,
  drafts: Drafts,
) {
  set_time_limit(120s)
  with_thesis("", () => {
    for author in Author.all { save(author.name, "k:{author.name}") }
    var had_copy = false  // when it last settled
    for number, draft in drafts {
      var writing =
        draft.writer.thesis.replace("FILE", product.file).replace("WORD", draft.author.name)

      // Nothing shows that these looked at her copy, so its removal waits for an edit (README.md).
      if draft.writer is :unless_there | :program_once and had_copy and not draft.has_copy {
        writing += " \\label\{{number}}"
      }

      save("thesis.tex", "{writing} {product.thesis}")
      save_or_remove(product.file, if draft.has_copy { "k:hers" } else { none })

      result = run_once()
      if draft.writer is :nobody and not draft.has_copy {
        expect if product is :index { pdf() == "index: circle" } else { result.exit_code == 1 }
        continue
      }

      word = if draft.has_copy and not draft.writer.replaces_hers {
        "hers"
      } else {
        draft.author.name
      }

      expect result.exit_code == 0 and pdf() == product.printed.replace("WORD", word)
      expect_restart_to_run_nothing()
      had_copy = draft.has_copy
    }
  })
}

test "a step has the file that the present thesis writes, however it does" {
  with_thesis("", () => {
    writer = each(Writer.all.filter(writer => writer is not :nobody))
    list_steps(["out : {each("style", "thesis.aux style")} : cp style out"])
    for author in Author.all { save(author.name, "k:{author.name}") }
    for author in Author.all {
      writing = writer.thesis.replace("FILE", "style").replace("WORD", author.name)
      save("thesis.tex", "Text {writing} \\inputifthere\{out}")
      _ = build_with_steps()
      expect pdf() == "Text k:{author.name}" and build_with_steps() == ""
    }
  })
}

test "a database that only the second pass writes is waited for" {
  product = each(Product.bibliography, Product.resource)
  writing = each(
    `\copy{own.bib=list} \write{list=k:WORD}`,
    `\writefromaux{own.bib=k:WORD}`,
    `\inputifthere{next} \writeifmissing{next=\writeifmissing{own.bib=k:WORD}}`,
  )
  with_thesis("", () => {
    for word in ["Coxeter", "Hilbert"] {
      save("thesis.tex", "Text {writing.replace("WORD", word)} {product.thesis}")
      expect run_once().exit_code == 0 and pdf() == "Text k:{word}"
      expect_restart_to_run_nothing()
    }
  })
}

test "a database that no pass writes is reported once LaTeX has settled" {
  with_thesis("Text {Product.bibliography.thesis}", () => {
    result = run_once()
    expect result.exit_code == 1 and result.stdout.contains("I couldn't open own.bib")
    expect tools_run() == "pdflatex bibtex pdflatex bibtex"
  })
}

const glossary = `\write{thesis.glo=pi:1} \inputifthere{thesis.gls}`

test "a step isn't run while LaTeX is making a write-once input again" {
  thesis = `\writeifmissing{style=Bold} \label{a} \pageref{a} \inputifthere{out/x}`
  with_thesis(thesis, () => {
    list_steps(["out/x : {each("style", "thesis.glo style")} : cp style out/x"])
    save("thesis.tex", "{glossary} {thesis}")
    expect build_with_steps().count("out/x") == 1 and pdf() == "page 1 Bold"
    save("thesis.tex", "{glossary} \\newpage {thesis}")
    expect build_with_steps().count("out/x") == 0 and pdf() == "page 2 Bold"
    expect build_with_steps() == ""
  })
}

test "LaTeX writes a step's input again if she clears away her old copy" {
  with_thesis(`Text \write{thesis.ist=Style} ` + glossary, () => {
    save("thesis.ist", each("Style", "Stale"))
    list_steps(["thesis.gls : thesis.glo thesis.ist : cat thesis.ist thesis.glo > thesis.gls"])
    _ = build_with_steps()
    remove_file("thesis.ist")
    expect not build_with_steps().contains("thesis.gls") and pdf() == "Text Style pi:1"
  })
}

test "LaTeX writes a step's input again if she only lists the step as she clears her copy away" {
  with_thesis(`Text \write{thesis.glo=Circle} \inputifthere{thesis.gls}`, () => {
    save("thesis.glo", "Old")
    list_steps(["# A comment"])
    expect build_with_steps() == "pdflatex pdflatex" and pdf() == "Text"
    remove_file("thesis.glo")
    list_steps(["# A comment", "thesis.gls : thesis.glo : sort thesis.glo > thesis.gls"])
    expect build_with_steps() == "pdflatex thesis.gls pdflatex" and pdf() == "Text Circle"
    expect build_with_steps() == ""
  })
}
