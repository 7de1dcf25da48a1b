// Single runs of the real main, on a thesis with steps of her own.
import server/scenarios { remove_file, write_file }
import ../support/scene {
  build_with_steps, list_steps, pdf, run_once, save, tools_run, with_thesis,
}

with scenarios

const glossary = `\write{thesis.glo=pi:1} \inputifthere{thesis.gls}`

test "a glossary is made once, again for a new command, and goes with its entries" {
  with_thesis("Text {glossary}", () => {
    save("notes.txt", "Unread")
    list_steps(["thesis.gls : thesis.glo : sort thesis.glo > thesis.gls; date +%N > thesis.glg"])
    expect build_with_steps() == "pdflatex thesis.gls pdflatex" and pdf() == "Text pi:1"
    expect build_with_steps() == ""
    save("notes.txt", "Edited")
    expect build_with_steps() == ""
    save("thesis.tex", "Word {glossary}")
    expect build_with_steps() == "pdflatex" and pdf() == "Word pi:1"
    list_steps(["thesis.gls : thesis.glo : sort -r thesis.glo > thesis.gls; date +%N > thesis.glg"])
    expect build_with_steps() == "thesis.gls"
    save("thesis.tex", `Word \inputifthere{thesis.gls}`)
    expect build_with_steps() == "pdflatex pdflatex" and pdf() == "Word"
  })
}

test "sixty figures are made before LaTeX, and then only those whose inputs change" {
  set_time_limit(120s)
  figures = List.filled_by(60, at => "fig/{at + 1}.pdf").sorted()
  thesis = figures.map(name => "\\input\{{name}}").join(" ")
  with_thesis(thesis, () => {
    for number in 1..=60 { save("fig/{number}.asy", "{number}") }
    save("style.asy", "Thin")
    list_steps([`fig/%.pdf : fig/%.asy style.asy : cat style.asy "fig/$1.asy" > "fig/$1.pdf"`])
    expect build_with_steps() == "{figures.join(" ")} pdflatex pdflatex"
    save("thesis.tex", "Word {thesis} \\inputifthere\{odd.tex}")
    expect build_with_steps() == "pdflatex"
    save("fig/7.asy", "Seven")
    expect build_with_steps() == "fig/7.pdf pdflatex"
    save("style.asy", "Thick")
    expect build_with_steps() == "{figures.join(" ")} pdflatex"
    save("fig/a b;c.asy", "Odd")
    write_file("odd.tex", `\input{fig/a b;c.pdf}`)
    expect build_with_steps() == "fig/a b;c.pdf pdflatex"
    expect (pdf() else "").ends_with("Thick Seven Thick 8 Thick 9 Thick Odd")
    remove_file("fig/7.asy")
    expect build_with_steps(exit_code: 1) == "pdflatex pdflatex"
  })
}

test "steps feed one another, and one replaces MakeIndex for as long as it's listed" {
  with_thesis(`\input{plot.tex} \index{circle} \printindex`, () => {
    lines = [
      "plot.tex : table.txt : cp table.txt plot.tex",
      "table.txt : angles.dat : sort angles.dat > table.txt",
      "thesis.ind : thesis.idx : echo Mine > thesis.ind",
    ]
    list_steps(lines)
    save("angles.dat", "45 30")
    expect build_with_steps() == "table.txt plot.tex pdflatex thesis.ind pdflatex"
    expect pdf() == "30 45 Mine"
    save("angles.dat", "30 45")
    expect build_with_steps() == "table.txt"
    list_steps(lines[..2])
    expect build_with_steps() == "pdflatex makeindex pdflatex" and pdf() == "30 45 index: circle"
    list_steps(lines)
    expect build_with_steps() == "thesis.ind pdflatex" and pdf() == "30 45 Mine"
  })
}

test "a step may make BibTeX's database, or take its place" {
  with_thesis(`Text \cite{k} \bibliography{all}`, () => {
    list_steps(["all.bib : thesis.aux : echo k:Merged > all.bib"])
    expect build_with_steps() == "pdflatex all.bib bibtex pdflatex" and pdf() == "Text k:Merged"
    list_steps(["thesis.bbl : refs.bib thesis.aux : cat thesis.aux; echo Mine > thesis.bbl"])
    expect build_with_steps() == "thesis.bbl pdflatex" and pdf() == "Text Mine"
  })
}

fn set_command(command: Str) { list_steps(["# Values", "v.tex : v.dat : {command}"]) }

test "a step that fails or leaves no output is reported, and isn't tried again" {
  (command, fault) = each(
    ("echo POISON > v.tex; echo Oops; exit 3", "failed with exit code 3"),
    ("echo Oops", "made no v.tex"),
  )
  with_thesis(`\input{v.tex}`, () => {
    save("v.dat", "Value")
    save("v.tex", "Hers")
    set_command("cp v.dat v.tex")
    _ = build_with_steps()
    set_command(command)
    save("thesis.tex", `Edited \input{v.tex}`)
    result = run_once("--shell sh")
    expect result.exit_code == 1 and pdf() == "Value"
    expect result.stdout == """
      Making v.tex
      The step for v.tex, on line 2 of thesis.steps, {fault}. All that it printed is in .settle/thesis/step.log.
        Oops
      thesis.pdf was left as it was.

      """
  })
}

test "a shell that can't be started is reported, and LaTeX isn't run" {
  with_thesis(`\input{v.tex}`, () => {
    save("v.dat", "Value")
    list_steps(["v.tex : v.dat : cp v.dat v.tex"])
    Exec.only_scripts = true
    result = run_once("--shell nosuchshell")
    expect result.exit_code == 1 and tools_run() == "nosuchshell"
    expect result.stdout == """
      Making v.tex
      The step for v.tex, on line 1 of thesis.steps, can't be started: no such file or folder.
      thesis.pdf was left as it was.

      """
  })
}

test "nothing reads a step's unlisted files" {
  thesis = `\input{v.tex} \input{w.tex} \inputifthere{extra.tex}`
  with_thesis(thesis, () => {
    litter = ["thesis.aux", "thesis.tex", "extra.tex", "w.tex", "v.dat"].map(
      name => "echo unfinished > {name}"
    )
    list_steps([
      "v.tex : v.dat : cp v.dat v.tex; {litter.join("; ")}",
      "w.tex : refs.bib : cat-if-there extra.tex > w.tex",
    ])
    for value in ["First", "Second"] {
      save("v.dat", value)
      _ = build_with_steps()
      expect pdf() == value
    }

    save("thesis.tex", "Edited {thesis}")
    expect build_with_steps() == "pdflatex" and pdf() == "Edited Second"
  })
}

test "a glossary that flips is reported" {
  with_thesis(`Text \write{thesis.glo=\input{long}} \inputifthere{thesis.gls}`, () => {
    save("long", `\write{thesis.glo=short}`)
    list_steps(["thesis.gls : thesis.glo : cp thesis.glo thesis.gls"])
    result = run_once("--shell sh")
    expect result.exit_code == 3 and result.stdout.contains("pass 4 would repeat pass 2")
    expect result.stdout.contains(
      "  thesis.gls\n    " + `line 1: \input{long} -> short -> \input{long}`
    )
  })
}

test "steps that are refused don't start, and leave the PDF" {
  (lines, reason) = each(
    ("x : a", "line 2: it has to be OUTPUTS : INPUTS : COMMAND"),
    ("../x : a : true", "line 2: ../x isn't a relative path below this folder"),
    ("x : %.asy : true", "line 2: every output needs a %, since the first input has one"),
    ("thesis.tex : a : true", "line 2: thesis.tex can't be an output, since it's the main file"),
    ("x : a : true\nx : b : true", "line 3: x is also the output of a step on line 2"),
    ("x : a y : true\ny : b x : true", "line 2: steps feed themselves in a circle, through x, y"),
  )
  with_thesis("Text", () => {
    for name in ["a", "b"] { save(name, name) }
    _ = build_with_steps()
    list_steps(["sound : a : cp a sound", lines])
    result = run_once("--shell sh")
    expect result.exit_code == 2 and pdf() == "Text" and tools_run() == "pdflatex pdflatex"
    expect result.stdout == "thesis.steps is refused at {reason}.\nthesis.pdf was left as it was.\n"
  })
}

test "steps need --shell, though comments don't" {
  with_thesis("Text", () => {
    list_steps(["x : refs.bib : cp refs.bib x"])
    result = run_once(each("", "--shell ./sh"))
    expect result.exit_code == 2 and (result.stdout + result.stderr).contains("--shell")
    expect tools_run() == ""
    list_steps(["# x : refs.bib : cp refs.bib x"])
    expect run_once().exit_code == 0
  })
}

test "a pattern doesn't match its own output, or the document" {
  with_thesis("Text", () => {
    save("p.pdf", "Figure")
    list_steps([`%-crop.pdf : %.pdf : cp "$1.pdf" "$1-crop.pdf"`])
    expect build_with_steps() == "p-crop.pdf pdflatex pdflatex"
    expect build_with_steps() == ""
  })
}

test "an earlier version's helper doesn't keep the steps refused" {
  with_thesis(`Text \write{a.one=Old} \inputifthere{a.out}`, () => {
    list_steps(["%.out : %.one : cp $1.one $1.out", "%.out : %.two : cp $1.two $1.out"])
    _ = build_with_steps()
    save("a.two", "New")
    _ = build_with_steps(exit_code: 2)
    save("thesis.tex", `\input{a.out}`)
    _ = build_with_steps()
    expect pdf() == "New"
  })
}

test "what a started program made from a step's output is made again" {
  plot = each(`\plot{x} \input{plot.table}`, `\copyifmissing{copy=x} \input{copy}`)
  with_thesis("Text \\write\{thesis.glo=pi} {plot}", () => {
    input = each("refs.bib", "thesis.glo")
    for text in ["Old", "New"] {
      list_steps(["x : {input} : echo {text} > x"])
      expect build_with_steps().words().has("x") and pdf() == "Text {text}"
    }
  })
}

test "a write-once file is made again from a step's output that the last pass didn't read" {
  thesis =
    `Text \inputifthere{glo} \write{glo=\write{thesis.glo=\write{f=New}}} \inputunless{f=make}`
  with_thesis(`\write{thesis.glo=\write{f=Old}} ` + thesis + ` \inputifthere{f}`, () => {
    save("make", `\inputifthere{x}`)
    list_steps(["x : thesis.glo : cp thesis.glo x"])
    _ = build_with_steps()
    expect pdf() == "Text New"
  })
}

test "an output outlasts what LaTeX writes in its place" {
  with_thesis(
    `Text \inputifthere{x} ` + each(`\write{x=LaTeX}`, `\writeifmissing{x=LaTeX}`),
    () => {
      list_steps(["x : thesis.aux : echo Step > x"])
      expect build_with_steps() == "pdflatex x pdflatex" and pdf() == "Text Step"
      expect build_with_steps() == ""
    },
  )
}
