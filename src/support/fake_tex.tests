// Stand-ins for LaTeX, BibTeX, Biber and MakeIndex, which run as programs in a scene. They use the
// real tools' files in the same way. A document has one command or one piece of text on each line,
// and its "PDF" is plain text.
import io
import system
import tasks
import ./fake_shell

data TexError { message: Text }

fn path(name: Str) -> Path { system.any_path(name) }

fn read_lines(name: Str) -> List<Text>? {
  text = io.read_text(path(name)) catch io.Error { reason: :missing, .. } { return none }
  text.lines().map(line => copy line)
}

fn write_lines(name: Str, lines: [Text]) { io.save(path(name), lines.join("\n"), durable: false) }

// The argument of `command`, if that's what the line has.
fn argument(line: Str, command: Str) -> Str? {
  (try line.strip_prefix("\\{command}\{")).strip_suffix("}")
}

type Latex {
  page: Int = 1,
  recording: List<Text> = [],
  old_aux: List<Text> = [],
  aux: List<Text> = [],
  document: List<Text> = [],
  list: Text? = none,  // the file that has the list of algorithms
  entries: List<Text> = [],
  indexed: List<Text> = [],
  only_chapter: Text? = none,
}

fn Latex.note(edit self, line: Str) {
  @recording.push(line)
  write_lines("thesis.fls", @recording)
}

fn Latex.read(edit self, name: Str) -> List<Text>? {
  lines = try read_lines(name)
  @note(if name.starts_with("/") { "INPUT {name}" } else { "INPUT ./{name}" })
  lines
}

fn Latex.write(edit self, name: Str, lines: [Text]) {
  @note("OUTPUT {name}")
  write_lines(name, lines)
}

fn Latex.page_of(self, label: Str) -> Text {
  prefix = "\\newlabel\{{label}}\{\{}\{"
  copy (@old_aux.filter_map(line => line.strip_prefix(prefix)?.trim_suffix("}}")).first() else "??")
}

// Prints the list that it finds, and notes it beside the work folder for a test to look at.
fn Latex.begin_list(edit self, name: Str) {
  found = @read(name) else []
  if found.has("unfinished") { panic("LaTeX was given the list of a failed pass") }
  write_lines("../lists", (read_lines("../lists") else []) + ["[{found.join(", ")}]"])
  @document.extend(found)
  @write(name, ["unfinished"])
  @list = name
}

// `setting` is a file's name and the line to put in it, as in values.tex=made.
fn Latex.write_setting(edit self, setting: Str) {
  (name, line) = setting.cut('=')
  @write(name, [copy (line else "")])
}

// The same, by a program that LaTeX starts, so that the recording doesn't have it.
fn write_unrecorded(setting: Str) {
  (name, line) = setting.cut('=')
  write_lines(name, [copy (line else "")])
}

fn copy_if_there(source: Str, made: Str) {
  if read_lines(source) is some(lines) { write_lines(made, lines) }
}

// cmp -s f.eps f.last || cp f.eps f.pdf; cp f.eps f.last
fn convert(figure: Str) {
  drawing = "{figure}.eps"
  if read_lines(drawing) != read_lines("{figure}.last") { copy_if_there(drawing, "{figure}.pdf") }
  copy_if_there(drawing, "{figure}.last")
}

// `setting` is a figure and the label whose page it shows, as in figure=conic. It's only made if
// it's missing, and the pass that makes it prints nothing in its place.
fn Latex.figure(edit self, setting: Str, caption: Str) {
  (name, label) = setting.cut('=')
  if @read(name) is some(lines) {
    @document.extend(lines)
  } else {
    @write(name, ["{name}:{@page_of(label else "")}{caption}"])
    write_lines("../made", (read_lines("../made") else []) + [copy name])
  }
}

// A chapter has its own .aux file, which the main one names even if the chapter is left out.
fn Latex.include(edit self, chapter: Str) {
  @aux.push("\\@input\{{chapter}.aux}")
  if @only_chapter is some(only) and only != chapter { return }
  start = @aux.size
  @input("{chapter}.tex")
  @write("{chapter}.aux", @aux.split_off(start))
}

fn Latex.input(edit self, name: Str) {
  for line in @read(name) else fail TexError { message: "File {name} not found." } {
    (head, rest) = line.cut('{')
    value = rest?.strip_suffix("}") else ""
    match head {
      `\input` => @input(value)
      `\inputifthere` => if read_lines(value) is not none { @input(value) }
      `\inputunless` => if value.cut('=') is (made, some(source)) and @read(made) is none {
        @input(source)
      }
      `\include` => @include(value)
      `\includeiffirst` => if value.cut('=') is (label, some(chapter)) and @page_of(label) == "1" {
        @include(chapter)
      }
      `\includeonly` => @only_chapter = value
      `\write` => @write_setting(value)
      `\writeifmissing` => if @read(value.cut('=').0) is none { @write_setting(value) }
      `\writeunlessthere` => if read_lines(value.cut('=').0) is none { @write_setting(value) }
      `\peek` => { _ = @read(value) }
      `\writetime` => @write(value, ["{Clock.now()}"])
      `\writepage` => if value.cut('=') is (file, some(label)) { @write(file, [@page_of(label)]) }
      `\writefromaux` => @aux.push("\\write\{{value}}")
      `\shell` => write_unrecorded(value)
      `\plot` => write_lines("plot.table", read_lines(value) else [])
      `\shelltime` => write_lines(value, ["{Clock.now()}"])
      `\copy` => if value.cut('=') is (made, some(source)) { copy_if_there(source, made) }
      `\convert` => convert(value)
      `\remove` => io.remove(path(value))
      `\figure` => @figure(value, "")
      `\timedfigure` => @figure(value, "@{Clock.now()}")
      `\breakifthere` => if @read(value) is not none { @page += 1 }
      `\breakiffigurefirst` => if (@read(value) else []).has("{value}:1") { @page += 1 }
      `\breakbyfigure` => @page += (@read(value) else []).join("").cut(':').1?.to_int() else 0
      `\copyifmissing` => if value.cut('=') is (made, some(source)) and read_lines(made) is none {
        write_lines(made, read_lines(source) else [])
      }
      `\newpage` => @page += 1
      `\label` => @aux.push("\\newlabel\{{value}}\{\{}\{{@page}}}")
      `\pageref` => @document.push("page {@page_of(value)}")
      `\breakiffirst` => if @page_of(value) == "1" { @page += 1 }
      `\cite` => @aux.push("\\citation\{{value}}")
      `\bibliography` => {
        @aux.push("\\bibdata\{{value}}")
        @document.append(@read("thesis.bbl") else [])
      }
      `\bibliographystyle` => @aux.push("\\bibstyle\{{value}}")
      `\addbibresource` => {
        @write("thesis.bcf", ["<bcf:datasource >{value}<"])
        @document.append(@read("thesis.bbl") else [])
      }
      `\index` => {
        @indexed.push(value)
        @write("thesis.idx", copy @indexed)
      }
      `\makeindex` => if read_lines("thesis.idx") is not none { make_index(value) }
      `\printindex` => @document.append(@read("thesis.ind") else [])
      `\listof` => @begin_list(value)
      `\algorithm` => @entries.push("{value} ... {@page}")
      `\usepackage` => @aux.push(`\packagedata`)
      `\grow` => @aux.extend(@old_aux + ["more"])
      `\slow` => { _ = tasks.sleep(10s) }
      `\pause` => { _ = tasks.sleep(500ms) }
      `\loop` => { _ = tasks.sleep(forever) }
      `\error` => fail TexError { message: "Undefined control sequence." }
      else => @document.push(line)
    }
  }
}

fn latex() {
  var run = Latex { recording: ["PWD {io.real_path(".")}"] }
  run.old_aux = run.read("thesis.aux") else []
  if run.old_aux.has("unfinished") { panic("LaTeX was given the .aux file of a failed pass") }
  for line in copy run.old_aux {
    if argument(line, "@input") is some(name) {
      chapter = run.read(name) else []
      run.old_aux.append(chapter)
    }

    if argument(line, "write") is some(setting) { run.write_setting(setting) }
  }

  // A pass that fails or is stopped leaves these behind.
  run.write("thesis.aux", ["unfinished"])
  run.write("thesis.pdf", ["unfinished"])

  run.input("thesis.tex")
  if run.old_aux.has(`\packagedata`) and not run.aux.has(`\packagedata`) {
    fail TexError { message: "The .aux file needs a package that's gone." }
  }

  run.write("thesis.aux", copy run.aux)
  if copy run.list is some(name) { run.write(name, copy run.entries) }
  run.write("thesis.log", ["{Clock.now()}"])
  if run.document.is_empty() {
    io.remove("thesis.pdf")
  } else {
    run.write("thesis.pdf", copy run.document)
  }
}

// A database has a line for each entry, which begins with its key. It's looked for as it is with
// BIBINPUTS=/here/slow:.:bib, and then in lower case.
fn read_database(name: Str) -> List<Text> {
  if io.exists("/here/slow") {
    _ = tasks.sleep(500ms)
    found = read_lines("/here/slow/{name.cut_last('/').1 else name}")
    _ = tasks.sleep(500ms)
    if found is some(lines) { return lines }
  }

  read_lines(name)
    else read_lines("bib/{name}")
    else read_lines(name.lower_ascii())
    else fail TexError { message: "I couldn't open {name}" }
}

fn biber() {
  control = (read_lines("thesis.bcf") else []).join("")
  write_lines(
    "thesis.bbl",
    read_database(control.trim_prefix("<bcf:datasource >").trim_suffix("<")),
  )
}

fn bibtex() {
  aux = read_lines("thesis.aux") else []
  var entries = List<Text>()
  for name in aux.filter_map(line => argument(line, "bibdata")) {
    entries.append(read_database("{name}.bib"))
  }

  keys = aux.filter_map(line => argument(line, "citation"))
  if keys.any(key => key != key.lower_ascii() and keys.has(key.lower_ascii())) {
    fail TexError { message: "Case mismatch error between cite keys" }
  }

  write_lines("thesis.bbl", entries.filter(entry => keys.any(key => entry.starts_with(key))))
}

// `prefix` goes before each entry. A style sets it by a line with a colon.
fn make_index(prefix: Str) {
  words = Set.of(read_lines("thesis.idx") else []).keys()
  write_lines("thesis.ind", words.map(word => "{prefix}: {word}"))
}

pub fn run_tool(name: Str) -> u8 {
  {
    match name {
      "pdflatex" | "lualatex" => latex()
      "no-recorder" => {
        latex()
        io.remove("thesis.fls")
      }
      "sh" => return fake_shell.run()
      "bibtex" => bibtex()
      "biber" => biber()
      "makeindex" => make_index(
        (read_lines("thesis.mst") else []).first_where(line => line.has(':')) else "index"
      )
      else => panic("there's no such tool")
    }
  } catch e {
    if e is TexError(error) { Console.print("! {error.message}") }
    return 1
  }

  0
}
