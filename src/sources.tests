const filter = Filter { job: "thesis", ignored: ["data"] }

test "her own files are sources" {
  expect filter.includes(
    each("thesis.tex", "thesis.bib", "figures/thesis.pdf", "run.log", "a/data")
  )
}

test "her editor's files, the tools' files and those that she ignores aren't" {
  expect not filter.includes(each(".git", ".settle", "a/.b.tex.swp", "a.tex~", "#a.tex#", "4913"))
  expect not filter.includes(each("thesis.pdf", "thesis.toc", "chapters/conics.aux", "data"))
}
