// The real main, left watching a folder that has links. The system reports no save behind one.
import file_details
import io
import tasks
import server/scenarios { remove_file, start_command, wait }
import ../support/scene { in_her_folder, pdf, save, tools_after, tools_run, with_thesis }

with scenarios

type Link = to_file | to_folder | hard

// Has parts/chapter.tex lead to /library/chapter.tex, which is outside her folder.
fn link_chapter(link: Link) {
  in_her_folder(() => {
    if link is not :to_folder { io.make_folders("parts") }
    match link {
      :to_file => file_details.make_symlink("/library/chapter.tex", "parts/chapter.tex")
      :to_folder => file_details.make_symlink("/library", "parts")
      :hard => file_details.make_hard_link("/library/chapter.tex", "parts/chapter.tex")
    }
  })
}

test "a save behind a link is built, however long her folder has been quiet" {
  with_thesis(`Text \input{parts/chapter.tex}`, () => {
    save("/library/chapter.tex", each("Conics", `\error`, `\breakiffirst{a} \label{a}`))
    link_chapter(each(Link.all))
    _ = start_command("thesis.tex")
    wait(3s)
    _ = tools_run()
    wait(20s)
    expect tools_run() == ""
    _ = tools_after("/library/chapter.tex", "Cubics")
    expect pdf() == "Text Cubics"
  })
}

test "a link that leads nowhere is used once its file is back" {
  with_thesis(`Text \input{parts/chapter.tex}`, () => {
    save("/library/chapter.tex", "Conics")
    link_chapter(each(Link.to_file, Link.to_folder))
    remove_file("/library/chapter.tex")
    _ = start_command("thesis.tex")
    wait(20s)
    expect pdf() is none
    _ = tools_after("/library/chapter.tex", "Cubics")
    expect pdf() == "Text Cubics"
  })
}

// Saves the chapter at `path` in two halves, with a long pause between them.
fn expect_slow_save_to_be_held_back(path: Path) {
  _ = start_command("thesis.tex")
  wait(3s)
  in_her_folder(() => {
    file = io.open_to_write(path)
    file.resize(0)
    file.add("First\n")
    _ = tasks.sleep(10s)
    expect io.read_text("thesis.pdf") == "Conics"
    file.add("Second\n")
  })

  wait(3s)
  expect pdf() == "First Second"
}

test "half of a save behind a symbolic link isn't shown" {
  with_thesis(`\input{parts/chapter.tex}`, () => {
    save("/library/chapter.tex", "Conics")
    link_chapter(:to_file)
    expect_slow_save_to_be_held_back("/library/chapter.tex")
  })
}

test "half of a save isn't shown, whatever links lead to it and whichever name she saves by" {
  with_thesis(`\input{parts/chapter.tex}`, () => {
    if each(false, true) {
      save("/library/second.tex", "Conics")
      in_her_folder(() => file_details.make_symlink("/library/second.tex", "/library/chapter.tex"))
    } else {
      save("/library/chapter.tex", "Conics")
    }

    link_chapter(each(Link.all))
    path: Path = if each(false, true) { "parts/chapter.tex" } else { "/library/chapter.tex" }
    expect_slow_save_to_be_held_back(path)
  })
}
