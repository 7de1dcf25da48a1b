// The author's folder, which is the current one, and the files elsewhere that her thesis reads.
// This module only reads them.
import file_details
import io
import system
import ./contents
import ./outside { Outside }
import ./scanner { Listing, Scanner }

// Tells the author's files from the others in her folder.
pub data Filter { job: Text, ignored: List<Text> = [] }

// The document itself, and what running the tools by hand leaves beside the main file.
const generated: List<Text> = [
  "pdf", "log", "fls", "toc", "lof", "lot", "out", "bbl", "blg", "bcf", "run.xml", "idx", "ind",
  "ilg", "synctex.gz", "fdb_latexmk",
]

pub fn is_generated(job: Str, path: Str) -> Bool {
  path.ends_with(".aux")
    or (path.strip_prefix("{job}.") is some(extension) and generated.has(extension))
}

// `path` is below her folder. Nothing inside a folder that's rejected is asked about.
pub fn Filter.includes(self, path: Str) -> Bool {
  name = path.cut_last('/').1 else path

  // Vim writes 4913 to see whether it may, and the rest are backups and locks.
  is_editors =
    name == "4913" or name.ends_with("~") or (name.starts_with("#") and name.ends_with("#"))
  not (name.starts_with(".") or is_editors or is_generated(@job, path) or @ignored.has(path))
}

pub fn Filter.ignored_outside(self) -> List<Text> { @ignored.filter(path => path.starts_with("/")) }

pub type Sources {
  filter: Filter,
  scanner: Scanner,
  pub outside: Outside,
  pdf_copy: Path?,
  hides_pdf_copy: Bool = false,  // Until then, the file at that path may be one of her figures.
}

// `work` is the folder in which the tools run.
pub fn Sources.new(filter: Filter, work: Path, pdf_copy: Path? = none) -> Sources {
  Sources {
    filter,
    scanner: Scanner.new(".", follows_links: true),
    outside: Outside.new(work, filter.ignored_outside()),
    pdf_copy,
  }
}

// Lists her folder, along with those of `names_read` that are outside the copy.
pub fn Sources.scan(edit self, names_read: [Text] = []) -> Listing {
  filter = copy @filter
  var listing = @scanner.scan(path => filter.includes(path))
  if @hides_pdf_copy {
    for name in @names_of_pdf_copy() { listing.files.swap_remove(name) }
  }

  for name, digest in @outside.scan(names_read) { listing.files[name] = digest }
  listing
}

// The names by which the last scan of her folder reached the file at that path.
pub fn Sources.names_of_pdf_copy(self) -> Set<Text> {
  // Whatever is wrong with the path is reported when it's written, and holds nothing else back.
  found = io.stat(@pdf_copy else return Set()) catch _ { none }
  file = found else return Set()
  same =
    @scanner.stamps.filter((_, stamp) => stamp.device == file.device and stamp.inode == file.inode)
  Set.of(same.keys())
}

// From now on, scans leave out whatever is at that path.
pub fn Sources.hide_pdf_copy(edit self) { @hides_pdf_copy = true }

fn Sources.path(self, name: Str) -> Path {
  if contents.is_outside(name) { @outside.path(name) } else { @scanner.path(name) }
}

// Returns none if the file has gone since it was listed.
pub fn Sources.open(self, name: Str) -> io.File? {
  scanner.if_usable(() => some(file_details.open_regular_file(@path(name))))
}

// Whether the path leads to one of these files, however each is spelled.
pub fn Sources.is_among(self, path: Path, names: Set<Text>) -> Bool {
  file = io.stat(path) else return false
  names.any(name => scanner.if_usable(() => io.stat(@path(name)))?.is_same_file(file) == true)
}

// Returns one of these files that a program has open for writing, as far as the system can tell.
pub fn Sources.find_unfinished(self, files: contents.Version) -> Text? {
  for name, digest in files {
    if digest != contents.absent and is_being_written(@path(name)) { return name }
  }

  none
}

// The system can't be asked about a symbolic link, but only about the file that it leads to.
fn is_being_written(path: Path) -> Bool {
  scanner.if_usable(() => io.is_open_for_writing(system.any_path(io.real_path(path)))) == true
}
