// settle FILE.tex
//
// Watches the current folder, and after each save typesets the document until its helper files stop
// changing.
import cli
import io
import sockets
import system
import tasks
import ./attempt { MaxPasses }
import ./outside
import ./session { Settings }
import ./tex_files { plain_path }

// Watches a LaTeX document, and typesets it until its references settle.
data Options {
  file: MainFile,
  once: Bool,                  // exit after the first document or report
  fresh: Bool,                 // don't begin from the helper files of an earlier run
  latex: Program?,             // the typesetter to run in place of pdflatex
  shell: Program?,             // allow the steps in FILE.steps, and run them with this, such as sh
  max_passes: MaxPasses = 20,  // give up on a document that's still changing after N passes
  ignore: List<Ignored>,       // a file or a folder that isn't part of the document
  pdf_copy: PdfFile?,          // keep a copy of the PDF in this file
}

Options is cli.Cli {
  file as "FILE.tex"
  latex as "--latex PROGRAM"
  shell as "--shell PROGRAM"
  ignore as "--ignore PATH"
  pdf_copy as "--copy PATH"
}

type MainFile = Text where is_main_file(it), "has to be a .tex file in the current folder"

// The tools would take a name that begins with a hyphen for an option, and a hidden file isn't a
// source.
fn is_main_file(path: Str) -> Bool {
  name = path.trim_prefix("./")
  name.ends_with(".tex") and not (name.has('/') or name.starts_with("-") or name.starts_with("."))
}

type Program = cli.Setting where can_start(it.text()), "has to be a name or a full path"

// It's started in the work folder, and the limits in package.stet only allow it as she typed it.
fn can_start(path: Str) -> Bool { path.starts_with("/") or not path.has('/') }

type Ignored = Text
  where plain_path(it) is some(name) and not name.is_empty(),
    "has to be a relative path below the current folder, or a full path outside it"

type PdfFile = cli.File where it.text().ends_with(".pdf"), "has to end in .pdf"

const cannot_work = u8(2)

// A tool that's being stopped has a second of this before it's killed.
const grace = 5s

fn settle(options: Options) -> u8 {
  job = options.file.trim_prefix("./").trim_suffix(".tex")
  main_file: Path = "./{job}.tex"
  if io.stat_no_follow(main_file) is none { fail io.error(main_file, :missing) }

  var ignored = options.ignore.map(path => plain_path(path) else panic("its type has checked it"))
  if ignored.any(path => path.starts_with("/") and outside.is_within(system.any_path(path), ".")) {
    return cli.report(
      cli.invalid("settle", "--ignore takes a relative path for a file in this folder")
    )
  }

  if output_file() is some(name) { ignored.push(name) }

  settings = Settings {
    job,
    once: options.once,
    fresh: options.fresh,
    latex: options.latex?.setting() else "pdflatex",
    shell: options.shell?.setting(),
    max_passes: options.max_passes,
    ignored,
    pdf_copy: options.pdf_copy,
  }

  session.run(settings, ".settle/{job}").exit_code
}

// The file in her folder that the program prints to, such as nohup.out. Each line would be a save.
fn output_file() -> Text? {
  output = io.real_path("/proc/self/fd/1") catch _ { return none }  // A pipe has no path.
  copy output.strip_prefix("{io.real_path(".")}/")
}

fn main() -> u8 {
  options = cli.read<Options>("settle") catch e { return cli.report(e) }
  (exit_code, received) = sockets.until_signal([:int, :term, :hup], grace, () => {
    settle(options) catch e {
      // A signal makes the file calls fail too, which isn't worth reporting.
      if tasks.is_canceled() { cannot_work } else { io.report(cannot_work, "settle: {e}") }
    }
  })

  if received is some(signal) { Signals.exit_with_signal(signal) }
  exit_code
}
