// The real main, when she asks for a copy of the PDF in a shared folder.
import file_details
import io
import sim
import system
import server/scenarios { CommandResult, read_file, remove_file, start_command, wait }
import ../support/scene {
  in_her_folder, list_steps, pdf, run_once, save, stop, tools_after, tools_run, with_thesis,
}

with scenarios

const option = "--copy ../shared/draft.pdf"
const copied = "Copied to ../shared/draft.pdf.\n"
const not_copied = "Not copied to ../shared/draft.pdf: no such file or folder.\n"
const up_to_date = "thesis.pdf is up to date.\n"
const first_run = "Running pdflatex\nRunning pdflatex\nthesis.pdf is ready, after 2 passes.\n"

fn mount() { in_her_folder(() => io.make_folders("/shared")) }

fn with_shared_folder(story: fn()) {
  with_thesis("One", () => {
    mount()
    story()
  })
}

fn draft() -> Text? { read_file("/shared/draft.pdf") }

// Returns a text that changes whenever the file is written or replaced.
fn stamp_of(path: Path) -> Text {
  scenarios.main_host().run_function(() => {
    file = (io.stat(path) catch e { panic("{e}") }) else panic("it's missing")
    "{file.inode} {file.modified}"
  })
}

test "the PDF is copied, and a copy that has its bytes is left untouched" {
  with_shared_folder(() => {
    expect run_once(option) == CommandResult { stdout: first_run + copied }
    expect pdf() == "One" and draft() == "One"
    in_her_folder(() => { expect io.list_names("/shared").join(" ") == "draft.pdf" })

    (stamp, _) = (stamp_of("/shared/draft.pdf"), tools_run())
    wait(3s)
    expect run_once(option) == CommandResult { stdout: up_to_date }
    expect tools_run() == "" and stamp_of("/shared/draft.pdf") == stamp
  })
}

test "a settled thesis is copied with no tool run, over an older file or in place of a lost one" {
  with_shared_folder(() => {
    expect run_once().exit_code == 0 and tools_run() == "pdflatex pdflatex"
    save("/shared/draft.pdf", each("Old", "Older", ""))
    for _ in 0..2 {
      expect run_once("--copy /shared/draft.pdf")
        == CommandResult { stdout: up_to_date + "Copied to /shared/draft.pdf.\n" }
      expect draft() == "One" and tools_run() == ""
      remove_file("/shared/draft.pdf")
    }
  })
}

test "the copy stays as it was after a failure, a cycle, too many passes or a refusal" {
  with_shared_folder(() => {
    expect run_once(option).exit_code == 0
    for (name, text, exit_code) in [
      ("thesis.tex", `Two \error`, 1),
      ("thesis.tex", `Two \breakiffirst{a} \label{a}`, 3),
      ("thesis.tex", `Two \grow`, 3),
      ("thesis.steps", "malformed", 2),
    ] {
      save(name, text)
      result = run_once(option)
      expect result.exit_code == exit_code and draft() == "One"
      expect result.stdout.ends_with("left as it was.\n") and not result.stdout.contains("opied")
    }

    remove_file("thesis.steps")
    save("thesis.tex", "Two")
    expect run_once(option).exit_code == 0 and draft() == "Two"
  })
}

test "a watcher copies each new document, but not the same bytes again" {
  with_shared_folder(() => {
    watcher = start_command("thesis.tex {option}")
    wait(3s)
    expect draft() == "One" and tools_run() == "pdflatex pdflatex"
    expect tools_after("thesis.tex", "Two") == "pdflatex" and draft() == "Two"

    // This prints nothing, as a comment doesn't.
    stamp = stamp_of("/shared/draft.pdf")
    expect tools_after("thesis.tex", `Two \newpage`) == "pdflatex"
    expect stamp_of("/shared/draft.pdf") == stamp and watcher.stdout().count(copied) == 2
  })
}

test "a copy that's removed only comes back with the next message" {
  with_shared_folder(() => {
    _ = start_command("thesis.tex {option}")
    wait(3s)
    remove_file("/shared/draft.pdf")
    remove_file("thesis.pdf")
    wait(1m)
    _ = tools_after("thesis.tex", `\error`)
    expect pdf() == "One" and draft() is none
    expect tools_after("thesis.tex", "One") == "" and draft() == "One"
  })
}

test "a missing folder isn't made, and is used once it's there" {
  with_thesis("One", () => {
    expect run_once(option) == CommandResult { exit_code: 2, stdout: first_run + not_copied }
    expect pdf() == "One" and tools_run() == "pdflatex pdflatex"
    in_her_folder(() => { expect not io.exists("/shared") })

    mount()
    expect run_once(option) == CommandResult { stdout: up_to_date + copied }
    expect draft() == "One" and tools_run() == ""
  })
}

test "a watcher goes on without the folder, and tries again with the next document" {
  with_thesis("One", () => {
    watcher = start_command("thesis.tex {option}")
    wait(1m)
    expect pdf() == "One" and watcher.stdout() == first_run + not_copied
    mount()
    _ = tools_after("thesis.tex", "Two")
    expect pdf() == "Two" and draft() == "Two"
  })
}

test "a name that doesn't end in .pdf is a wrong command line" {
  with_shared_folder(() => {
    result = run_once("--copy {each("../shared/draft.txt", "../shared", "../shared/a.pdf/")}")
    expect result.exit_code == 2 and result.stderr.contains("--copy")
    expect tools_run() == "" and pdf() is none
  })
}

test "a folder with the copy's name is left as it was" {
  with_shared_folder(() => {
    save("/shared/draft.pdf/notes", "Hers")
    result = run_once(option)
    expect result.exit_code == 2 and result.stdout.contains("Not copied to ../shared/draft.pdf: ")
    expect pdf() == "One" and read_file("/shared/draft.pdf/notes") == "Hers"
  })
}

table Use  | thesis: Str                             | path: Str {
  figure   | `\input{fig/a.pdf}`                     | "fig/a.pdf"
  optional | `\inputifthere{fig/a.pdf}`              | "fig/a.pdf"
  linked   | `\input{library/a.pdf}`                 | "/library/a.pdf"
  outside  | `\input{/library/a.pdf}`                | "/library/a.pdf"
  plotted  | `\input{fig/a.pdf} \shell{plot.log=ok}` | "fig/a.pdf"
  step     | `\input{made}`                          | "fig/b.pdf"
  once     | `\inputunless{cached=fig/c.pdf} \writeifmissing{cached=Figure} \inputifthere{cached}` | "fig/c.pdf"
}

test "a file that the thesis reads is never replaced, and thesis.pdf is still made" {
  use = each(Use.all)
  with_thesis("Text {use.thesis}", () => {
    save(use.path, "Figure")
    list_steps(["made : fig/b.pdf : cp fig/b.pdf made"])
    in_her_folder(() => {
      file_details.make_symlink("/library", "library")
      file_details.make_symlink(
        system.any_path(io.real_path(system.any_path(use.path))),
        "/link.pdf",
      )
    })

    if each(false, true) { expect run_once("--shell sh").exit_code == 0 }
    path = each(use.path, "/link.pdf")
    for is_restart in [false, true] {
      result = run_once("--shell sh --copy {path}")
      expect result.stdout.ends_with("Not copied to {path}: it's one of the document's sources.\n")
      expect result.exit_code == 2 and pdf() == "Text Figure" and read_file(use.path) == "Figure"
      expect tools_run() == "" or not is_restart
    }
  })
}

test "a file that only an earlier pass read isn't replaced, even if no source is left unread" {
  with_thesis("Text {Use.once.thesis} {each("", `\shell{plot.log=ok}`)}".trim(), () => {
    remove_file("refs.bib")
    save("fig/c.pdf", "Figure")
    if each(false, true) { expect run_once().exit_code == 0 }
    for _ in 0..2 {
      expect run_once("--copy fig/c.pdf").exit_code == 2 and read_file("fig/c.pdf") == "Figure"
    }
  })
}

test "a figure that she ignores isn't replaced, though an old draft beside it is" {
  with_thesis(`Title \input{/shared/a.pdf}`, () => {
    save("/shared/a.pdf", "Figure")
    ignoring = "--ignore {each("/shared", "/shared/a.pdf")}"
    has_settled = each(false, true)
    if has_settled { expect run_once(ignoring).exit_code == 0 }
    for is_restart in [has_settled, true] {
      _ = tools_run()
      result = run_once("{ignoring} --copy ../shared/a.pdf")
      expect result.exit_code == 2 and result.stdout.contains("Not copied to ../shared/a.pdf:")
      expect read_file("/shared/a.pdf") == "Figure" and pdf() == "Title Figure"
      expect tools_run() == "" or not is_restart
    }

    save("/shared/draft.pdf", "Old")
    for figure in ["Figure", "Edited"] {
      save("/shared/a.pdf", figure)
      expect run_once("{ignoring} {option}").exit_code == 0 and tools_run() == ""
      expect draft() == read_file("thesis.pdf") and pdf() == "Title Figure"
    }
  })
}

// The ways in which a tool says that it has read FILE, and one in which none does.
table Reading | thesis: Str {
  unread      | `\input{/library/other}`
  each_pass   | `\input{FILE}`
  first_pass  | `\inputunless{cached=FILE} \writeifmissing{cached=Figure}`
  as_cache    | `\peek{FILE} \write{FILE=Figure}`
  by_biber    | `\addbibresource{FILE}`
}

table Spelling | path: Str {
  full         | "/library/a.pdf"
  from_copy    | "../../../../library/a.pdf"
  by_link      | "/shelf/a.pdf"
}

table Ignoring | option: Str {
  nothing      | ""
  file         | "--ignore /library/a.pdf"
  folder       | "--ignore /library"
  link         | "--ignore /shelf"
  everything   | "--ignore /"
}

test "a file elsewhere is replaced just if the present thesis doesn't read it, whatever is ignored" (
  earlier: (Reading, Ignoring)?,
  reading: Reading,
  spelling: Spelling,
  ignoring: Ignoring,
) {
  set_time_limit(120s)
  with_thesis("", () => {
    for name in ["a.pdf", "other"] { save("/library/{name}", "Figure") }
    in_her_folder(() => file_details.make_symlink("/library", "/shelf"))
    if earlier is some((read_before, ignored_before)) {
      save("thesis.tex", "Text {read_before.thesis.replace("FILE", spelling.path)}")
      expect run_once(ignored_before.option).exit_code == 0
    }

    save("thesis.tex", "Text {reading.thesis.replace("FILE", spelling.path)}")
    for _ in 0..2 {
      result = run_once("--copy /library/a.pdf {ignoring.option}")
      expect (result.exit_code, read_file("/library/a.pdf"))
        == if reading is :unread { (0, read_file("thesis.pdf")) } else { (2, some("Figure")) }
    }
  })
}

test "thesis.pdf is its own copy" {
  with_thesis("One", () => {
    expect run_once("--copy thesis.pdf") == CommandResult { stdout: first_run } and pdf() == "One"
  })
}

// Each of these paths leads to a file that a scan of her folder finds.
table Place  | path: Str {
  beside     | "Smith.pdf"
  full       | "/here/Smith.pdf"
  roundabout | "../here/./Smith.pdf"
  below      | "out/Smith.pdf"
  by_alias   | "/alias/Smith.pdf"
  linked_in  | "/shared/Smith.pdf"
}

// Once a program that LaTeX starts has written a file, every source counts as an input.
fn thesis_saying(text: Str, starts_program: Bool) -> Text {
  if starts_program { "{text} \\shell\{plot.log=ok}" } else { copy text }
}

fn with_places(thesis: Str, story: fn()) {
  with_thesis(thesis, () => {
    in_her_folder(() => {
      io.make_folders("out")
      io.make_folders("/shared")
      file_details.make_symlink("/here", "/alias")
      file_details.make_symlink("/shared", "inbox")
    })

    story()
  })
}

fn Place.put(self, text: Str) { in_her_folder(() => io.save(system.any_path(@path), text)) }

fn Place.text(self) -> Text? {
  scenarios.main_host()
    .run_function(
      () => {
        some(io.read_text(system.any_path(@path))) catch io.Error { reason: :missing, .. } { none }
      } catch e {
        panic("{e}")
      }
    )
}

fn Place.clear(self) { in_her_folder(() => io.remove(system.any_path(@path))) }

test "a copy in her folder is never taken for a save" {
  starts_program = each(false, true)
  with_places(thesis_saying("One", starts_program), () => {
    place = each(Place.all)
    if each(false, true) { place.put("Old") }
    watcher = start_command("thesis.tex --copy {place.path}")
    wait(10s)
    expect watcher.stdout() == first_run + "Copied to {place.path}.\n"
    _ = tools_run()
    place.clear()
    expect tools_after("thesis.tex", thesis_saying("Two", starts_program)) == "pdflatex"
    expect place.text() == "Two"

    printed = watcher.stdout()
    place.put("Scribble")
    wait(10s)
    expect watcher.stdout() == printed and place.text() == "Scribble"
  })
}

test "adding --copy or restarting runs no tool, whatever she left at its path and whenever" {
  with_places(thesis_saying("One", starts_program: each(false, true)), () => {
    (place, old_text) = (each(Place.all), each("One", "Old"))
    if each(false, true) { place.put(old_text) }
    expect run_once().exit_code == 0 and tools_run() == "pdflatex pdflatex"
    if each(false, true) { place.put(old_text) }
    expect run_once("--copy {place.path}").exit_code == 0 and place.text() == "One"
    expect run_once("--copy {place.path}") == CommandResult { stdout: up_to_date }
    expect tools_run() == ""
  })
}

test "a pattern among her steps doesn't match the copy" {
  with_thesis("One", () => {
    list_steps(["%.txt : %.pdf : cp $1.pdf $1.txt"])
    for text in ["One", "Two"] {
      save("thesis.tex", text)
      result = run_once("--shell sh --copy Smith.pdf {each("", "--fresh")}")
      expect not result.stdout.contains("Making") and read_file("Smith.pdf") == text
    }
  })
}

test "whatever fails, the copy is a whole document that thesis.pdf has had, and is put right" {
  set_time_limit(120s)
  with_shared_folder(() => {
    path = each("/shared/draft.pdf", "Smith.pdf")
    expect run_once("--copy {path}").exit_code == 0
    save("thesis.tex", "Longer")
    result = simulate(() => run_once("--copy {path}"))
    expect (pdf() == "Longer" and read_file(path) == "Longer")
      or (pdf() is "One" | "Longer" and read_file(path) == "One" and result.exit_code != 0)
    expect run_once("--copy {path}").exit_code == 0 and read_file(path) == "Longer"
  })
}

test "a kill at any point in copying leaves a whole file, and the next run clears up" {
  with_shared_folder(() => {
    expect run_once(option).exit_code == 0
    save("thesis.tex", "Longer")
    expect run_once().exit_code == 0
    operation = each(1..=400)
    (_, killed) =
      sim.pause_at_file_operation(operation, 1m, () => run_once(option), caller => sim.kill(caller))
    if operation == 400 { expect killed is none }  // So no operation was left out.
    expect draft() is "One" | "Longer"
    expect run_once(option).exit_code == 0 and draft() == "Longer"
    in_her_folder(() => { expect io.list_names("/shared").join(" ") == "draft.pdf" })
  })
}

type Obstacle = no_folder | locked_folder | file_for_folder | link_to_itself | read_only

fn Obstacle.put(self) {
  in_her_folder(() => {
    if self is :locked_folder | :link_to_itself | :read_only { io.make_folders("/shared") }
    match self {
      :no_folder => {}
      :locked_folder => file_details.chmod("/shared", 0)
      :file_for_folder => io.save("/shared", "File")
      :link_to_itself => file_details.make_symlink("draft.pdf", "/shared/draft.pdf")
      :read_only => {
        io.save("/shared/draft.pdf", "Old")
        file_details.chmod("/shared/draft.pdf", 0o444)
      }
    }
  })
}

test "whatever is in the copy's way, a watcher says so and goes on making thesis.pdf" {
  with_thesis("One", () => {
    each(Obstacle.all).put()
    watcher = start_command("thesis.tex {option}")
    wait(3s)
    expect pdf() == "One" and tools_run() == "pdflatex pdflatex"
    expect tools_after("thesis.tex", "Two") == "pdflatex" and pdf() == "Two"
    expect watcher.stdout().count("Not copied to ../shared/draft.pdf: ") == 2
    expect watcher.exit_code() is none and not watcher.stdout().contains("Starting again")
  })
}

type Act = write(Word) | break_it | scribble | clear | restart | run_without
type Word = one | two
type Acts = List<Act> where it.size <= 5

test "through any history, the copy changes just as the messages say, and runs no tool" (
  place: Place,
  starts_program: Bool,
  acts: Acts,
) {
  set_time_limit(120s)
  with_places(thesis_saying("one", starts_program), () => {
    command = "thesis.tex --copy {place.path}"
    var watcher = start_command(command), word: Word? = :one, kept: Text? = "one"
    wait(3s)
    for act in acts {
      var (earlier, has_message) = (watcher.stdout(), act is :restart | :run_without)
      _ = tools_run()
      match act {
        :write(next) => {
          save("thesis.tex", thesis_saying(next.name, starts_program))
          (has_message, word) = (word != next, next)
        }
        :break_it => {
          save("thesis.tex", `\error`)
          word = none
        }
        :scribble => {
          place.put("Scribble")
          kept = "Scribble"
        }
        :clear => {
          place.clear()
          kept = none
        }
        :restart | :run_without => {
          stop(watcher)
          if act is :run_without {
            _ = run_once()
            _ = tools_run()
          }

          (watcher, earlier) = (start_command(command), "")
        }
      }

      wait(3s)
      is_copied = has_message and word is not none and word?.name != kept
      if is_copied { kept = word?.name }
      expect place.text() == kept
      expect watcher.stdout().trim_prefix(earlier).count("opied to")
        == if is_copied { 1 } else { 0 }
      if word is not none and act is not :write(_) { expect tools_run() == "" }
    }
  })
}
