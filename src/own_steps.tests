// Single runs of the real main, on a thesis with steps of her own.
import server/scenarios { remove_file, write_file }
import ./stories { build_with_steps, list_steps, pdf, save, with_thesis }

with scenarios

const glossary = `\write{thesis.glo=pi:1} \inputifthere{thesis.gls}`

test "a glossary is made once, again for a new command, and goes with its entries" {
  with_thesis("Text {glossary}", () => {
    save("notes.txt", "Unread")
    list_steps(["thesis.gls : thesis.glo : sort thesis.glo > thesis.gls; date +%N > thesis.glg"])
    expect build_with_steps() == "pdflatex thesis.gls pdflatex" and pdf() == "Text pi:1"
    expect build_with_steps() == ""
    save("notes.txt", "Edited")
    expect build_with_steps() == ""
    save("thesis.tex", "Word {glossary}")
    expect build_with_steps() == "pdflatex" and pdf() == "Word pi:1"
    list_steps(["thesis.gls : thesis.glo : sort -r thesis.glo > thesis.gls; date +%N > thesis.glg"])
    expect build_with_steps() == "thesis.gls"
    save("thesis.tex", `Word \inputifthere{thesis.gls}`)
    expect build_with_steps() == "pdflatex pdflatex" and pdf() == "Word"
  })
}

test "sixty figures are made before LaTeX, and then only those whose inputs change" {
  set_time_limit(120s)
  figures = List.filled_by(60, at => "fig/{at + 1}.pdf").sorted()
  thesis = figures.map(name => "\\input\{{name}}").join(" ")
  with_thesis(thesis, () => {
    for number in 1..=60 { save("fig/{number}.asy", "{number}") }
    save("style.asy", "Thin")
    list_steps([`fig/%.pdf : fig/%.asy style.asy : cat style.asy "fig/$1.asy" > "fig/$1.pdf"`])
    expect build_with_steps() == "{figures.join(" ")} pdflatex pdflatex"
    save("thesis.tex", "Word {thesis} \\inputifthere\{odd.tex}")
    expect build_with_steps() == "pdflatex"
    save("fig/7.asy", "Seven")
    expect build_with_steps() == "fig/7.pdf pdflatex"
    save("style.asy", "Thick")
    expect build_with_steps() == "{figures.join(" ")} pdflatex"
    save("fig/a b;c.asy", "Odd")
    write_file("odd.tex", `\input{fig/a b;c.pdf}`)
    expect build_with_steps() == "fig/a b;c.pdf pdflatex"
    expect (pdf() else "").ends_with("Thick Seven Thick 8 Thick 9 Thick Odd")
    remove_file("fig/7.asy")
    expect build_with_steps(exit_code: 1) == "pdflatex pdflatex"
  })
}
