// The real main, when a started program converts a figure, and may keep a note of what it saw.
import server/scenarios { read_file }
import ./stories { expect_restart_to_run_nothing, pdf, run_once, save, with_thesis }

with scenarios

test "a figure that's only converted when it differs from a note is her present drawing" {
  with_thesis(`One \convert{f} \input{f.pdf}`, () => {
    hers: Str? = each(some("Old"), none)
    save("f.eps", "Old")
    if hers is some(text) {
      for name in ["f.pdf", "f.last"] { save(name, text) }
    }

    expect run_once().exit_code == 0 and pdf() == "One Old"
    expect_restart_to_run_nothing()
    save("f.eps", "New")
    for (word, option) in [("One", ""), ("Two", ""), ("Two", "--fresh")] {
      save("thesis.tex", "{word} " + `\convert{f} \input{f.pdf}`)
      result = run_once(option)
      expect result.exit_code == 0 and pdf() == "{word} New" and not result.stdout.contains("fail")
      expect_restart_to_run_nothing()
    }

    expect read_file("f.pdf") == hers and read_file("f.last") == hers
    save("thesis.tex", `Two \input{f.pdf}`)
    expect run_once().exit_code == if hers is none { 1 } else { 0 }
    expect pdf() == "Two {hers else "New"}"
  })
}
