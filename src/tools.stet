// What's known about each tool: how it's started, what it reads and what it makes.
//
// Everywhere, `job` is the main file's name without .tex. TeX names its other files after that.
import sha256
import ./contents { Content, Version, select }
import ./tex_files { BibtexLine }

pub table Tool | reads: Str | makes: Str {
  latex        | "tex"      | "pdf"
  bibtex       | "aux"      | "bbl"
  biber        | "bcf"      | "bbl"
  makeindex    | "idx"      | "ind"
}

// The file that tells the tool what to do.
fn Tool.main_input(self, job: Str) -> Text { "{job}.{@reads}" }

pub fn Tool.product(self, job: Str) -> Text { "{job}.{@makes}" }

// This goes by the name alone, whoever made the file.
pub spec fn is_product_name(job: Str, name: Text) -> Bool {
  any tool: Tool { tool.product(job) == name }
}

pub fn Tool.arguments(self, job: Str) -> List<Text> {
  if self is not :latex { return [@main_input(job)] }
  ["-interaction=nonstopmode", "-halt-on-error", "-file-line-error", "-recorder", @main_input(job)]
}

// What a bibliography or index tool would read, or none if the document doesn't ask for that tool.
// `files` are the sources and the helpers together. LaTeX's inputs are only known once it has run.
pub fn Tool.request(self, job: Str, helpers: Map<Text, Content>, files: Version) -> Version? {
  claim if self is :biber { (result is not none) == helpers.has("{job}.bcf") }
  claim if self is :makeindex { (result is not none) == helpers.has("{job}.idx") }

  // A request changes with each file that the tool reads, so no edit to one can go unbuilt.
  claim if self is :bibtex and result is some(request) {
    tracks_bibtex_files(request, files, job, bibtex_lines(job, helpers))
  }

  claim if self is :biber and result is some(request) and helpers.get("{job}.bcf") is some(bcf) {
    tracks(request, files, "{job}.bcf")
      and tracks(request, files, "biber.conf")
      and every name in tex_files.biber_databases(bcf.bytes.value) { tracks(request, files, name) }
  }

  claim if self is :makeindex and result is some(request) {
    tracks(request, files, "{job}.idx") and tracks(request, files, "{job}.mst")
  }

  match self {
    :latex => none
    :bibtex => bibtex_request(job, helpers, files)
    :biber => biber_request(job, helpers, files)
    :makeindex => if helpers.has("{job}.idx") {
      select(files, ["{job}.idx", "{job}.mst"])
    } else {
      none
    }
  }
}

// The databases and the style that the document names for a tool, wherever they are.
pub fn Tool.files_named(self, job: Str, helpers: Map<Text, Content>) -> List<Text> {
  match self {
    :bibtex => bibtex_files(bibtex_lines(job, helpers))
    :biber => tex_files.biber_databases((helpers.get("{job}.bcf") else return []).bytes.value)
    :latex | :makeindex => []
  }
}

// Just the databases among those.
pub fn Tool.databases_named(self, job: Str, helpers: Map<Text, Content>) -> List<Text> {
  match self {
    :bibtex => bibtex_files(bibtex_lines(job, helpers).filter(line => line is :databases(_)))
    // Biber has no styles, but one of BibTeX's that she gives it by mistake is still no database.
    :biber => @files_named(job, helpers).filter(name => not name.ends_with(".bst"))
    :latex | :makeindex => []
  }
}

// Those of the helpers that the document has a tool read as a database, a style or its settings. A
// request has those, and the tool's main input, by which the document asks for the tool at all.
pub fn databases_and_styles(job: Str, helpers: Map<Text, Content>) -> Set<Text> {
  files = contents.digests(helpers)
  Set.of(Tool.all.flat_map(tool => {
    var request = tool.request(job, helpers, files) else return []
    request.swap_remove(tool.main_input(job))
    request.keys()
  }))
}

spec fn tracks(request: Version, files: Version, name: Text) -> Bool {
  request.get(name) == files.get(name)
}

spec fn names_file(line: BibtexLine, name: Text) -> Bool {
  (line is :databases(databases) and databases.has(name))
    or (line is :style(style) and style == name)
}

spec fn tracks_bibtex_files(
  request: Version,
  files: Version,
  job: Str,
  lines: [BibtexLine],
) -> Bool {
  every line in lines {
    every name: Text {
      if names_file(line, name) and name != "{job}.aux" { tracks(request, files, name) }
    }
  }
}

fn bibtex_request(job: Str, helpers: Map<Text, Content>, files: Version) -> Version? {
  claim if result is some(made) {
    tracks_bibtex_files(made, files, job, bibtex_lines(job, helpers))
  }

  lines = bibtex_lines(job, helpers)

  // BibTeX fails without both of these, and a draft may well have no citations yet.
  if not (lines.any(line => line is :citation(_)) and lines.any(line => line is :databases(_))) {
    return none
  }

  // Only these lines stand for the .aux files, so a page number that moves doesn't run BibTeX.
  var request = select_searched(files, bibtex_files(lines))
  request["{job}.aux"] = sha256.sha256("{lines}")
  request
}

fn bibtex_files(lines: [BibtexLine]) -> List<Text> {
  var names = List<Text>()
  for at, line in lines {
    invariant every done in lines[..at] {
      every name: Text {
        if names_file(done, name) { names.has(name) }
      }
    }

    match line {
      :databases(databases) => names.extend(databases)
      :style(style) => names.push(style)
      :citation(_) | :chapter(_) => {}
    }
  }

  names
}

// The lines that BibTeX acts on, in the order in which it meets them.
fn bibtex_lines(job: Str, helpers: Map<Text, Content>) -> List<BibtexLine> {
  var lines = List<BibtexLine>(), visited = Set<Text>()
  var pending: List<BibtexLine> = [:chapter("{job}.aux")]
  while pending.pop() is some(line) {
    if line is :chapter(name) and visited.add(name) and helpers.get(name) is some(aux) {
      pending.append(tex_files.bibtex_lines(aux.bytes.value).reversed())
    }

    lines.push(line)
  }

  lines
}

// The .aux files that the main one has LaTeX read, even if \includeonly leaves their chapters out.
pub fn chapter_files(job: Str, helpers: Map<Text, Content>) -> Set<Text> {
  // These are let off the rule about an earlier version's files, so nothing else may be among them.
  claim every name: Text {
    result.has(name)
      == (bibtex_lines(job, helpers).has(:chapter(name))
        and name.ends_with(".aux")
        and name != "{job}.aux")
  }

  var names = Set<Text>()
  for line in bibtex_lines(job, helpers) {
    if line is :chapter(name) and name.ends_with(".aux") and name != "{job}.aux" { names.add(name) }
  }

  names
}

fn biber_request(job: Str, helpers: Map<Text, Content>, files: Version) -> Version? {
  var names = tex_files.biber_databases((try helpers.get("{job}.bcf")).bytes.value)
  if names.any(name => tex_files.is_pattern(name)) {
    names.append(files.keys().filter(name => name.ends_with(".bib")))
  }

  select_searched(files, names + ["{job}.bcf", "biber.conf"])
}

// The files that a tool may find by these paths. If one isn't the name of a file here, the tool may
// still reach one of hers by it.
fn select_searched(files: Version, paths: [Text]) -> Version {
  claim every path in paths { tracks(result, files, path) }

  elsewhere = paths.filter(path => contents.is_outside(path) or not files.has(path))
  select(files, contents.namesakes(files, elsewhere) + paths)
}

// The helper files to put in front of a tool. Under \includeonly, a chapter that has never been
// typeset has no .aux file. LaTeX accepts that but BibTeX doesn't, so it's given an empty one.
pub fn Tool.helpers_to_give(self, job: Str, helpers: Map<Text, Content>) -> Map<Text, Content> {
  var given = copy helpers
  if self is :bibtex {
    for line in bibtex_lines(job, helpers) {
      if line is :chapter(name) and not given.has(name) { given[name] = Content.new([]) }
    }
  }

  given
}
