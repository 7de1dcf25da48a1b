// The real main, left watching a folder that has links. The system reports no save behind one.
import file_details
import io
import server/scenarios { main_host, remove_file, start_command, wait }
import ./stories { pdf, save, tools_after, tools_run, with_thesis }

with scenarios

type Link = to_file | to_folder | hard

// Has parts/chapter.tex lead to /library/chapter.tex, which is outside her folder.
fn link_chapter(link: Link) {
  main_host().run_function(() => {
    {
      if link is not :to_folder { io.make_folders("parts") }
      match link {
        :to_file => file_details.make_symlink("/library/chapter.tex", "parts/chapter.tex")
        :to_folder => file_details.make_symlink("/library", "parts")
        :hard => file_details.make_hard_link("/library/chapter.tex", "parts/chapter.tex")
      }
    } catch e {
      panic("{e}")
    }
  })
}

test "a save behind a link is built, however long her folder has been quiet" {
  with_thesis(`Text \input{parts/chapter.tex}`, () => {
    save("/library/chapter.tex", each("Conics", `\error`, `\breakiffirst{a} \label{a}`))
    link_chapter(each(Link.all))
    _ = start_command("thesis.tex")
    wait(3s)
    _ = tools_run()
    wait(20s)
    expect tools_run() == ""
    _ = tools_after("/library/chapter.tex", "Cubics")
    expect pdf() == "Text Cubics"
  })
}

test "a link that leads nowhere is used once its file is back" {
  with_thesis(`Text \input{parts/chapter.tex}`, () => {
    save("/library/chapter.tex", "Conics")
    link_chapter(each(Link.to_file, Link.to_folder))
    remove_file("/library/chapter.tex")
    _ = start_command("thesis.tex")
    wait(20s)
    expect pdf() is none
    _ = tools_after("/library/chapter.tex", "Cubics")
    expect pdf() == "Text Cubics"
  })
}
