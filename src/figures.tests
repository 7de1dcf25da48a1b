// The real main, when a figure is only made if it's missing, and shows a reference.
import server/scenarios { read_file, write_file }
import ./stories { expect_restart_to_run_nothing, pdf, run_once, save, with_thesis }

with scenarios

// The figures that have been made since this was last asked.
fn figures_made() -> Text {
  made = (read_file(".settle/thesis/made") else "").replace("\n", " ")
  write_file(".settle/thesis/made", "")
  made
}

test "a figure cites what the text does, and is only made twice if that has moved" {
  thesis = `\figure{f=a} \label{a} \pageref{a}`
  with_thesis(thesis, () => {
    expect run_once().exit_code == 0 and pdf() == "f:1 page 1" and figures_made() == "f f"
    save("thesis.tex", "\\newpage {thesis}")
    expect run_once().exit_code == 0 and pdf() == "f:2 page 2" and figures_made() == "f f"
    expect_restart_to_run_nothing()
    save("thesis.tex", "\\newpage {thesis} Word")
    expect run_once().exit_code == 0 and pdf() == "f:2 page 2 Word" and figures_made() == "f"
  })
}
