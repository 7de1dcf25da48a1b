// The real main, when she saves a file while a pass is reading it past the copy.
import server/scenarios { consistently, start_command, wait }
import ./stories { pdf, run_once, save, with_thesis }

with scenarios

test "a save that's undone 150 ms later is never shown" {
  chapter = each("/here/chapter.tex", "/library/chapter.tex")
  thesis = "\\pause \\input\{{chapter}} \\pause"
  with_thesis(thesis, () => {
    save(chapter, "Kept")
    expect run_once().exit_code == 0
    save("thesis.tex", "Edited {thesis}")
    _ = start_command("thesis.tex")
    wait(480ms)
    save(chapter, "Undone")
    wait(150ms)
    save(chapter, "Kept")
    expect consistently(10s, () => pdf() is "Kept" | "Edited Kept")
    expect pdf() == "Edited Kept"
  })
}
