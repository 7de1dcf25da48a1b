// Steps for the tests that run the real main on a simulated machine, with fake_tex.tests for
// TeX.
import exec
import io
import server/scenarios {
  CommandResult, HostProcess, main_host, read_file, remove_file, run_command, wait, write_file,
}
import ./fake_tex
import ../main

with scenarios

// `document` is thesis.tex, with spaces in place of its line breaks.
pub fn with_thesis(document: Str, story: fn()) {
  text = document.replace(" ", "\n")
  files: List<(Str, [u8])> = [("thesis.tex", text), ("refs.bib", "coxeter:1961\nhilbert:1899")]
  scenarios.run(main.main, autostart: false, files: files, other_programs: fake_tex.run_tool, story)
}

pub fn save(name: Str, document: Str) { write_file(name, document.replace(" ", "\n")) }

// Saves the file, or with none, removes it if it's there.
pub fn save_or_remove(name: Str, document: Str?) {
  if document is some(text) { save(name, text) } else { remove_file(name) }
}

// Does this to her folder as another program would.
pub fn in_her_folder(act: concurrent fn() fails io.Error) {
  main_host().run_function(() => {
    act() catch e { panic("{e}") }
  })
}

pub fn run_once(options: Str = "") -> CommandResult { run_command("thesis.tex --once {options}") }

// Presses Ctrl-C, and checks that the program ends by it.
pub fn stop(watcher: HostProcess) {
  watcher.signal(:int)
  expect watcher.wait_for_exit(3s) == 130
}

pub fn pdf() -> Text? { (try read_file("thesis.pdf")).replace("\n", " ") }

// The tools that have been started since this was last asked.
pub fn tools_run() -> Text {
  started = Exec.calls.map(words => copy words[0]).join(" ")
  Exec.calls.clear()
  started
}

// The figures that `\figure` has made since this was last asked.
pub fn figures_made() -> Text { take_journal("made") }

// The lists that `\listof` has found since this was last asked, each in brackets.
pub fn lists_found() -> Text { take_journal("lists") }

// Empties one of the files in which the stand-in for LaTeX notes what it does.
fn take_journal(name: Str) -> Text {
  entries = (read_file(".settle/thesis/{name}") else "").replace("\n", " ")
  write_file(".settle/thesis/{name}", "")
  entries
}

// Saves a file, and returns the tools that a watcher ran because of it.
pub fn tools_after(name: Str, document: Str) -> Text {
  save(name, document)
  wait(3s)
  tools_run()
}

pub fn expect_restart_to_run_nothing() {
  _ = tools_run()
  expect run_once() == CommandResult { stdout: "thesis.pdf is up to date.\n" }
  expect tools_run() == ""
}

pub fn list_steps(lines: [Str]) { write_file("thesis.steps", lines.join("\n")) }

// The tools that this output says were run, with each step as its first output.
pub fn work_in(stdout: Str) -> Text {
  stdout.lines()
    .filter_map(line => line.strip_prefix("Running ") else line.strip_prefix("Making "))
    .join(" ")
}

// Builds once with her steps allowed, and returns what was run.
pub fn build_with_steps(exit_code: Int = 0) -> Text {
  Exec.calls.clear()
  result = run_once("--shell sh")
  expect result.exit_code == exit_code
  expect result.stdout.count("Making ") == Exec.calls.count(words => words[0] == "sh")
  work_in(result.stdout)
}
