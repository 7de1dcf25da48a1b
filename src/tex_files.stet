// Reads the files that TeX writes for other programs. They needn't be UTF-8, so they're bytes here.
import system
import ./contents { Version }

// The files that a pass opened.
pub data Recording { inputs: Set<Text> = Set(), outputs: Set<Text> = Set() }

// Reads the .fls file that `-recorder` writes. A path that leaves the work folder is kept as it's
// spelled. It may lead to her own folder, so it also counts as each of the sources that it could
// be.
pub fn parse_recording(fls: [u8], sources: Version) -> Recording {
  var recording = Recording {}, work = ""
  for line in fls.split('\n') {
    (kind, some(rest)) = line.cut(' ') else continue
    path = system.decode_file_name(rest)
    if kind == "PWD" {
      work = path
      continue
    }

    name = plain_name(path.strip_prefix("{work}/") else path) else path
    if kind == "INPUT" { recording.inputs.add(name) }
    if kind == "OUTPUT" { recording.outputs.add(name) }
  }

  outside = recording.inputs.keys().filter(name => contents.is_outside(name))
  recording.inputs.extend(contents.namesakes(sources, outside))
  recording
}

// Spells a relative path without . or .., or returns none if it's outside the folder.
pub fn plain_name(path: Str) -> Text? {
  if path.starts_with("/") { return none }
  var parts = List<Str>()
  for part in path.split('/') {
    match part {
      "" | "." => {}
      ".." => { _ = try parts.pop() }
      else => parts.push(part)
    }
  }

  parts.join("/")
}

// The same, but a full path is accepted too, and stays one.
pub fn plain_path(path: Str) -> Text? {
  if path.starts_with("/") { "/{try plain_name(".{path}")}" } else { plain_name(path) }
}

// Splits "{a{b}}c" into "a{b}" and "c". Returns none unless the text begins with a whole group.
pub fn first_group(text: [u8]) -> ([u8], [u8])? {
  if not text.starts_with(`{`) { return none }
  var depth = 0, is_escaped = false
  for at, byte in text {
    if is_escaped {
      is_escaped = false
      continue
    }

    if byte == '\\' { is_escaped = true }
    if byte == '{' { depth += 1 }
    if byte == '}' {
      depth -= 1
      if depth == 0 { return (text[1..at], text[at + 1..]) }
    }
  }

  none
}

// The lines of an .aux file that BibTeX acts on. It ignores the rest, such as page numbers.
pub type BibtexLine =
  | citation(Text)
  | databases(List<Text>)
  | style(Text)
  | chapter(Text)  // another .aux file, which is read at this point

pub fn bibtex_lines(aux: [u8]) -> List<BibtexLine> { aux.split('\n').filter_map(bibtex_line) }

fn bibtex_line(line: [u8]) -> BibtexLine? {
  brace = try line.find('{')
  (group, _) = try first_group(line[brace..])
  argument = system.decode_file_name(group)
  match try line[..brace].utf8() {
    `\citation` => :citation(argument)
    `\bibdata` => :databases(argument.split(',').map(name => file_name(name, ".bib")))
    `\bibstyle` => :style(file_name(argument, ".bst"))
    `\@input` => :chapter(try plain_name(argument))
    else => none
  }
}

fn file_name(name: Str, extension: Str) -> Text {
  plain_if_inside("{name.trim_suffix(extension)}{extension}")
}

fn plain_if_inside(path: Str) -> Text { plain_name(path) else copy path }

// The databases that a .bcf file tells Biber to read. A name may be a pattern, such as *.bib.
pub fn biber_databases(bcf: [u8]) -> List<Text> {
  bcf.split('<').filter_map(element => {
    (_, text) = (try element.strip_prefix("bcf:datasource ")).cut('>')
    plain_if_inside(system.decode_file_name((try text).trim()).replace("&amp;", "&"))
  })
}

pub fn is_pattern(name: Str) -> Bool { name.bytes.any(byte => byte is '*' | '?' | '[' | '{') }

// A value as it's written, and in words. Those leave out a label's title and its link's target.
pub data Reference { whole: Text, words: Text }

// Each label and citation that an .aux file defines.
pub fn references(aux: [u8]) -> Map<Text, Reference> {
  var found = Map<Text, Reference>()
  for line in aux.split('\n') {
    if reference(line) is some((name, value)) { found[name] = value }
  }

  found
}

fn reference(line: [u8]) -> (Text, Reference)? {
  brace = try line.find('{')
  (key, rest) = try first_group(line[brace..])
  (value, _) = try first_group(rest)
  whole = value.utf8_lossy()
  match try line[..brace].utf8() {
    `\newlabel` => (key.utf8_lossy(), Reference { whole, words: number_and_page(value) else whole })
    `\bibcite` => ("citation {key.utf8_lossy()}", Reference { whole, words: whole })
    else => none
  }
}

fn number_and_page(label: [u8]) -> Text? {
  (number, rest) = try first_group(label)
  (page, _) = try first_group(rest)
  if number.is_empty() { return "page {page.utf8_lossy()}" }
  "{number.utf8_lossy()} on page {page.utf8_lossy()}"
}
