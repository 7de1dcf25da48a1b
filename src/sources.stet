// The author's folder, which is the current one. This module only reads it.
import file_details
import io
import system
import ./scanner { Listing, Scanner }

// Tells the author's files from the others in her folder.
pub data Filter { job: Text, ignored: List<Text> = [] }

// The document itself, and what running the tools by hand leaves beside the main file.
const generated: List<Text> = [
  "pdf", "log", "fls", "toc", "lof", "lot", "out", "bbl", "blg", "bcf", "run.xml", "idx", "ind",
  "ilg", "synctex.gz", "fdb_latexmk",
]

// `path` is below her folder. Nothing inside a folder that's rejected is asked about.
pub fn Filter.includes(self, path: Str) -> Bool {
  name = path.cut_last('/').1 else path

  // Vim writes 4913 to see whether it may, and the rest are backups and locks.
  is_editors =
    name == "4913" or name.ends_with("~") or (name.starts_with("#") and name.ends_with("#"))
  is_generated = name.ends_with(".aux")
    or (path.strip_prefix("{@job}.") is some(extension) and generated.has(extension))
  not (name.starts_with(".") or is_editors or is_generated or @ignored.has(path))
}

pub type Sources { filter: Filter, scanner: Scanner }

pub fn Sources.new(filter: Filter) -> Sources {
  Sources { filter, scanner: Scanner.new(".", follows_links: true) }
}

pub fn Sources.scan(edit self) -> Listing {
  filter = copy @filter
  @scanner.scan(path => filter.includes(path))
}

// Returns none if the file has gone since it was listed.
pub fn Sources.open(self, name: Str) -> io.File? {
  file_details.open_regular_file(@scanner.path(name)) catch e {
    if scanner.is_unusable(e) { return none }
    fail e
  }
}

// Returns one of these files that a program has open for writing, as far as the system can tell.
pub fn Sources.find_unfinished(self, names: [Text]) -> Text? {
  for name in names {
    is_open = is_being_written(@scanner.path(name)) catch e {
      if scanner.is_unusable(e) { continue }
      fail e
    }

    if is_open { return name }
  }

  none
}

// The system can't be asked about a symbolic link, but only about the file that it leads to.
fn is_being_written(path: Path) -> Bool {
  io.is_open_for_writing(system.any_path(io.real_path(path))) == true
}
