// Stand-ins for LaTeX, BibTeX, Biber and MakeIndex, which run as programs in a scene. They use the
// real tools' files in the same way. A document has one command or one piece of text on each line,
// and its "PDF" is plain text. `Latex.input` lists the commands, and says what each does.
import io
import system
import tasks
import ./fake_shell

data TexError { message: Text }

fn path(name: Str) -> Path { system.any_path(name) }

fn read_lines(name: Str) -> List<Text>? {
  text = io.read_text(path(name)) catch io.Error { reason: :missing, .. } { return none }
  text.lines().map(line => copy line)
}

fn write_lines(name: Str, lines: [Text]) { io.save(path(name), lines.join("\n"), durable: false) }

// The argument of `command`, if that's what the line has.
fn argument(line: Str, command: Str) -> Str? {
  (try line.strip_prefix("\\{command}\{")).strip_suffix("}")
}

type Latex {
  page: Int = 1,
  recording: List<Text> = [],
  old_aux: List<Text> = [],
  aux: List<Text> = [],
  document: List<Text> = [],
  list: Text? = none,  // the file that has the list of algorithms
  entries: List<Text> = [],
  indexed: List<Text> = [],
  only_chapter: Text? = none,
}

fn Latex.note(edit self, line: Str) {
  @recording.push(line)
  write_lines("thesis.fls", @recording)
}

fn Latex.read(edit self, name: Str) -> List<Text>? {
  lines = try read_lines(name)
  @note(if name.starts_with("/") { "INPUT {name}" } else { "INPUT ./{name}" })
  lines
}

fn Latex.write(edit self, name: Str, lines: [Text]) {
  @note("OUTPUT {name}")
  write_lines(name, lines)
}

fn Latex.page_of(self, label: Str) -> Text {
  prefix = "\\newlabel\{{label}}\{\{}\{"
  copy (@old_aux.filter_map(line => line.strip_prefix(prefix)?.trim_suffix("}}")).first() else "??")
}

// Prints the list that it finds, and notes it beside the work folder for a test to look at.
fn Latex.begin_list(edit self, name: Str) {
  found = @read(name) else []
  if found.has("unfinished") { panic("LaTeX was given the list of a failed pass") }
  write_lines("../lists", (read_lines("../lists") else []) + ["[{found.join(", ")}]"])
  @document.extend(found)
  @write(name, ["unfinished"])
  @list = name
}

// `setting` is a file's name and the line to put in it, as in values.tex=made.
fn Latex.write_setting(edit self, setting: Str) {
  (name, line) = setting.cut('=')
  @write(name, [copy (line else "")])
}

// The same, by a program that LaTeX starts, so that the recording doesn't have it.
fn write_unrecorded(setting: Str) {
  (name, line) = setting.cut('=')
  write_lines(name, [copy (line else "")])
}

fn copy_if_there(source: Str, made: Str) {
  if read_lines(source) is some(lines) { write_lines(made, lines) }
}

// cmp -s f.eps f.last || cp f.eps f.pdf; cp f.eps f.last
fn convert(figure: Str) {
  drawing = "{figure}.eps"
  if read_lines(drawing) != read_lines("{figure}.last") { copy_if_there(drawing, "{figure}.pdf") }
  copy_if_there(drawing, "{figure}.last")
}

// `setting` is a figure and the label whose page it shows, as in figure=conic. It's only made if
// it's missing, and the pass that makes it prints nothing in its place.
fn Latex.figure(edit self, setting: Str, caption: Str) {
  (name, label) = setting.cut('=')
  if @read(name) is some(lines) {
    @document.extend(lines)
  } else {
    @write(name, ["{name}:{@page_of(label else "")}{caption}"])
    write_lines("../made", (read_lines("../made") else []) + [copy name])
  }
}

// A chapter has its own .aux file, which the main one names even if the chapter is left out.
fn Latex.include(edit self, chapter: Str) {
  @aux.push("\\@input\{{chapter}.aux}")
  if @only_chapter is some(only) and only != chapter { return }
  start = @aux.size
  @input("{chapter}.tex")
  @write("{chapter}.aux", @aux.split_off(start))
}

// Typesets a file. To read or write a file is to have it in the recording, unless a started program
// does it. A command takes at most one argument, which has two parts where there's an `=`.
fn Latex.input(edit self, name: Str) {
  for line in @read(name) else fail TexError { message: "File {name} not found." } {
    (head, rest) = line.cut('{')
    value = rest?.strip_suffix("}") else ""
    match head {
      // Reading files

      // {FILE} typesets the file, and fails if it's missing.
      `\input` => @input(value)
      // {FILE} typesets the file if it's there.
      `\inputifthere` => if read_lines(value) is not none { @input(value) }
      // {MADE=SOURCE} reads MADE without printing it, or if that's missing, typesets SOURCE. So a
      // drawing is only read by the pass that makes its figure.
      `\inputunless` => if value.cut('=') is (made, some(source)) and @read(made) is none {
        @input(source)
      }
      // {FILE} reads the file if it's there, and prints nothing, as with a font cache.
      `\peek` => { _ = @read(value) }
      // {CHAPTER} typesets CHAPTER.tex, with its labels in CHAPTER.aux.
      `\include` => @include(value)
      // {LABEL=CHAPTER} includes the chapter only if the last pass had the label on page 1.
      `\includeiffirst` => if value.cut('=') is (label, some(chapter)) and @page_of(label) == "1" {
        @include(chapter)
      }
      // {CHAPTER} has every other chapter left out.
      `\includeonly` => @only_chapter = value

      // Writing files

      // {FILE=LINE} writes the line in the file.
      `\write` => @write_setting(value)
      // {FILE=LINE} reads the file, or writes it if it's missing.
      `\writeifmissing` => if @read(value.cut('=').0) is none { @write_setting(value) }
      // {FILE=LINE} is the same, but only checks that the file is there, which isn't recorded.
      `\writeunlessthere` => if read_lines(value.cut('=').0) is none { @write_setting(value) }
      // {FILE} writes the time, which differs in every pass.
      `\writetime` => @write(value, ["{Clock.now()}"])
      // {FILE=LABEL} writes the page that the label had in the last pass.
      `\writepage` => if value.cut('=') is (file, some(label)) { @write(file, [@page_of(label)]) }
      // {FILE=LINE} has the next pass write the line, by a command in thesis.aux.
      `\writefromaux` => @aux.push("\\write\{{value}}")
      // {FILE=LABEL} prints the file, or if it's missing, writes the label's page there.
      `\figure` => @figure(value, "")
      // {FILE=LABEL} is the same, and writes the time too.
      `\timedfigure` => @figure(value, "@{Clock.now()}")
      // {FILE} prints the list in the file, and replaces it with this pass's entries.
      `\listof` => @begin_list(value)
      // {NAME} adds an entry to that list, with its page.
      `\algorithm` => @entries.push("{value} ... {@page}")

      // Starting programs

      // {FILE=LINE} writes the line in the file.
      `\shell` => write_unrecorded(value)
      // {FILE} writes the time.
      `\shelltime` => write_lines(value, ["{Clock.now()}"])
      // {DATA} copies the file to plot.table, which is empty if there's no data.
      `\plot` => write_lines("plot.table", read_lines(value) else [])
      // {MADE=SOURCE} copies SOURCE to MADE, if SOURCE is there.
      `\copy` => if value.cut('=') is (made, some(source)) { copy_if_there(source, made) }
      // {MADE=SOURCE} copies SOURCE to MADE if MADE is missing, and makes it empty if both are.
      `\copyifmissing` => if value.cut('=') is (made, some(source)) and read_lines(made) is none {
        write_lines(made, read_lines(source) else [])
      }
      // {NAME} copies NAME.eps to NAME.pdf unless its note, NAME.last, says that it already has.
      `\convert` => convert(value)
      // {FILE} removes the file.
      `\remove` => io.remove(path(value))
      // {PREFIX} makes thesis.ind from thesis.idx, with the prefix before each entry.
      `\makeindex` => if read_lines("thesis.idx") is not none { make_index(value) }

      // Pages and references

      // Begins the next page.
      `\newpage` => @page += 1
      // {LABEL} notes this page in the .aux file.
      `\label` => @aux.push("\\newlabel\{{value}}\{\{}\{{@page}}}")
      // {LABEL} prints the page that the label had in the last pass, or ?? if it had none.
      `\pageref` => @document.push("page {@page_of(value)}")
      // {LABEL} begins a page if the last pass had the label on page 1, so a label after it flips.
      `\breakiffirst` => if @page_of(value) == "1" { @page += 1 }
      // {FILE} reads the file, and begins a page if it's there, as a tall figure would.
      `\breakifthere` => if @read(value) is not none { @page += 1 }
      // {FILE} reads a file of `\figure`'s, and begins a page if it shows page 1.
      `\breakiffigurefirst` => if (@read(value) else []).has("{value}:1") { @page += 1 }
      // {FILE} reads a file of `\figure`'s, and goes on by as many pages as the number that it
      // shows.
      `\breakbyfigure` => @page += (@read(value) else []).join("").cut(':').1?.to_int() else 0

      // The bibliography and the index

      // {KEY} cites an entry, for BibTeX.
      `\cite` => @aux.push("\\citation\{{value}}")
      // {NAME} names NAME.bib for BibTeX, and prints thesis.bbl if it's there.
      `\bibliography` => {
        @aux.push("\\bibdata\{{value}}")
        @document.append(@read("thesis.bbl") else [])
      }
      // {NAME} names NAME.bst as BibTeX's style.
      `\bibliographystyle` => @aux.push("\\bibstyle\{{value}}")
      // {FILE} names a database for Biber, and prints thesis.bbl if it's there.
      `\addbibresource` => {
        @write("thesis.bcf", ["<bcf:datasource >{value}<"])
        @document.append(@read("thesis.bbl") else [])
      }
      // {WORD} adds an entry to thesis.idx.
      `\index` => {
        @indexed.push(value)
        @write("thesis.idx", copy @indexed)
      }
      // Prints thesis.ind if it's there.
      `\printindex` => @document.append(@read("thesis.ind") else [])

      // Trouble

      // Leaves a line in thesis.aux that makes the next pass fail, if it no longer has this
      // command.
      `\usepackage` => @aux.push(`\packagedata`)
      // Makes thesis.aux longer in every pass, so that it neither settles nor repeats.
      `\grow` => @aux.extend(@old_aux + ["more"])
      // These take half a second, ten seconds and forever.
      `\pause` => { _ = tasks.sleep(500ms) }
      `\slow` => { _ = tasks.sleep(10s) }
      `\loop` => { _ = tasks.sleep(forever) }
      // Fails, as a typo would.
      `\error` => fail TexError { message: "Undefined control sequence." }

      // Any other line is printed.
      else => @document.push(line)
    }
  }
}

fn latex() {
  var run = Latex { recording: ["PWD {io.real_path(".")}"] }
  run.old_aux = run.read("thesis.aux") else []
  if run.old_aux.has("unfinished") { panic("LaTeX was given the .aux file of a failed pass") }
  for line in copy run.old_aux {
    if argument(line, "@input") is some(name) {
      chapter = run.read(name) else []
      run.old_aux.append(chapter)
    }

    if argument(line, "write") is some(setting) { run.write_setting(setting) }
  }

  // A pass that fails or is stopped leaves these behind.
  run.write("thesis.aux", ["unfinished"])
  run.write("thesis.pdf", ["unfinished"])

  run.input("thesis.tex")
  if run.old_aux.has(`\packagedata`) and not run.aux.has(`\packagedata`) {
    fail TexError { message: "The .aux file needs a package that's gone." }
  }

  run.write("thesis.aux", copy run.aux)
  if copy run.list is some(name) { run.write(name, copy run.entries) }
  run.write("thesis.log", ["{Clock.now()}"])
  if run.document.is_empty() {
    io.remove("thesis.pdf")
  } else {
    run.write("thesis.pdf", copy run.document)
  }
}

// A database has a line for each entry, which begins with its key. It's looked for as it is with
// BIBINPUTS=/here/slow:.:bib, and then in lower case.
fn read_database(name: Str) -> List<Text> {
  if io.exists("/here/slow") {
    _ = tasks.sleep(500ms)
    found = read_lines("/here/slow/{name.cut_last('/').1 else name}")
    _ = tasks.sleep(500ms)
    if found is some(lines) { return lines }
  }

  read_lines(name)
    else read_lines("bib/{name}")
    else read_lines(name.lower_ascii())
    else fail TexError { message: "I couldn't open {name}" }
}

fn biber() {
  control = (read_lines("thesis.bcf") else []).join("")
  write_lines(
    "thesis.bbl",
    read_database(control.trim_prefix("<bcf:datasource >").trim_suffix("<")),
  )
}

fn bibtex() {
  aux = read_lines("thesis.aux") else []
  var entries = List<Text>()
  for name in aux.filter_map(line => argument(line, "bibdata")) {
    entries.append(read_database("{name}.bib"))
  }

  keys = aux.filter_map(line => argument(line, "citation"))
  if keys.any(key => key != key.lower_ascii() and keys.has(key.lower_ascii())) {
    fail TexError { message: "Case mismatch error between cite keys" }
  }

  write_lines("thesis.bbl", entries.filter(entry => keys.any(key => entry.starts_with(key))))
}

// `prefix` goes before each entry. A style sets it by a line with a colon.
fn make_index(prefix: Str) {
  words = Set.of(read_lines("thesis.idx") else []).keys()
  write_lines("thesis.ind", words.map(word => "{prefix}: {word}"))
}

pub fn run_tool(name: Str) -> u8 {
  {
    match name {
      "pdflatex" | "lualatex" => latex()
      "no-recorder" => {
        latex()
        io.remove("thesis.fls")
      }
      "sh" => return fake_shell.run()
      "bibtex" => bibtex()
      "biber" => biber()
      "makeindex" => make_index(
        (read_lines("thesis.mst") else []).first_where(line => line.has(':')) else "index"
      )
      else => panic("there's no such tool")
    }
  } catch e {
    if e is TexError(error) { Console.print("! {error.message}") }
    return 1
  }

  0
}
