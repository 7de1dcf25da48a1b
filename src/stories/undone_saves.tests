// The real main, when she saves a file while a pass is reading it past the copy.
import file_details
import io
import server/scenarios { consistently, start_command, wait }
import ../support/scene { in_her_folder, pdf, run_once, save, tools_run, with_thesis }

with scenarios

test "a save that's undone 150 ms later is never shown" {
  chapter = each("/here/chapter.tex", "/library/chapter.tex")
  thesis = "\\pause \\input\{{chapter}} \\pause"
  with_thesis(thesis, () => {
    save(chapter, "Kept")
    expect run_once().exit_code == 0
    save("thesis.tex", "Edited {thesis}")
    _ = start_command("thesis.tex")
    wait(480ms)
    save(chapter, "Undone")
    wait(150ms)
    save(chapter, "Kept")
    expect consistently(10s, () => pdf() is "Kept" | "Edited Kept")
    expect pdf() == "Edited Kept"
  })
}

// The thesis reads /shelf/a.tex, and /shelf is a link to /library.
type Way = in_place | renamed_over | moved_aside | link_moved | folder_moved

fn Way.save(self, is_undoing: Bool) {
  word = if is_undoing { "Kept" } else { "Lost" }
  in_her_folder(() => match self {
    :in_place => {
      before = file_details.metadata("/library/a.tex", true) else panic("it's there")
      io.open_to_write("/library/a.tex").write_at(0, word)
      file_details.set_times("/library/a.tex", before.modified, before.accessed)
    }
    :renamed_over => io.save("/library/a.tex", word)
    :moved_aside => if is_undoing {
      io.rename("/library/aside", "/library/a.tex")
    } else {
      io.rename("/library/a.tex", "/library/aside")
      io.save("/library/a.tex", word)
    }
    :folder_moved => {
      io.rename("/library", "/aside")
      io.rename("/other", "/library")
      io.rename("/aside", "/other")
    }
    :link_moved => {
      io.remove("/shelf")
      file_details.make_symlink(if is_undoing { "/library" } else { "/other" }, "/shelf")
    }
  })
}

test "the PDF is right however and whenever she saves, even if no earlier pass read the file" {
  set_time_limit(120s)
  reading = `\pause \input{/shelf/a.tex} \pause`
  with_thesis(each(reading, "Kept"), () => {
    save("/library/a.tex", "Kept")
    save("/other/a.tex", "Lost")
    in_her_folder(() => file_details.make_symlink("/library", "/shelf"))
    expect run_once().exit_code == 0
    save("thesis.tex", "Edited {reading}")
    once = start_command("thesis.tex --once")

    (way, is_undone) = (each(Way.all), each(true, false))
    wait(each(100ms, 480ms, 800ms))
    way.save(is_undoing: false)
    wait(150ms)
    if is_undone { way.save(is_undoing: true) }
    expect once.wait_for_exit(10s) == 0
    expect pdf() == if is_undone { "Edited Kept" } else { "Edited Lost" }
  })
}

test "a file that she added and removed during the pass isn't shown" {
  with_thesis("Text", () => {
    save("/library/other.tex", "")
    expect run_once().exit_code == 0
    save("thesis.tex", `Edited \pause \inputifthere{/library/a.tex} \pause`)
    once = start_command("thesis.tex --once")
    wait(480ms)
    save("/library/a.tex", "Undone")
    wait(150ms)
    in_her_folder(() => io.remove("/library/a.tex"))
    expect once.wait_for_exit(10s) == 0 and pdf() == "Edited"
  })
}

test "an undone save doesn't stop a pass that read the file's copy, or didn't read it" {
  with_thesis(`\input{chapter.tex} \input{/library/a.tex}`, () => {
    for name in ["chapter.tex", "/library/a.tex"] { save(name, "Kept") }
    expect run_once().exit_code == 0 and tools_run() == "pdflatex pdflatex"
    save("thesis.tex", `\pause \input{chapter.tex} \pause`)
    once = start_command("thesis.tex --once")
    for word in ["Undone", "Kept"] {
      wait(if word == "Undone" { 480ms } else { 150ms })
      for name in ["chapter.tex", "/library/a.tex"] { save(name, word) }
    }

    expect once.wait_for_exit(10s) == 0 and tools_run() == "pdflatex" and pdf() == "Kept"
  })
}

test "a save beside an outside file that a pass reads doesn't stop the pass" {
  with_thesis(`\pause \input{/library/a.tex} \pause`, () => {
    save("/library/a.tex", "Kept")
    once = start_command("thesis.tex --once")
    wait(800ms)
    in_her_folder(() => io.save("/library/b.tex", "Unread"))
    expect once.wait_for_exit(10s) == 0 and tools_run() == "pdflatex pdflatex"
  })
}

test "an undone save to a database isn't shown, even if a search path led to her own file" {
  stem = each("/here/slow/books", "books")
  with_thesis(each("\\cite\{k} \\bibliography\{{stem}}", "\\addbibresource\{{stem}.bib}"), () => {
    save("slow/books.bib", "k:Old")
    expect run_once().exit_code == 0
    save("slow/books.bib", "k:Kept")
    once = start_command("thesis.tex --once")
    wait(550ms)
    save("slow/books.bib", "k:Undone")
    wait(150ms)
    save("slow/books.bib", "k:Kept")
    expect once.wait_for_exit(10s) == 0 and pdf() == "k:Kept"
  })
}
