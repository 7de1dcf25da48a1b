// The files that the tools read past the copy, such as TeX's packages or a shared library. They
// can't be listed, so each is only known once a tool has named it. This module only reads them.
import file_details
import io
import sha256
import system
import unix
import ./contents { Digest, Version, absent, is_outside }
import ./scanner { Digests, Stamp }
import ./tex_files { Recording }

pub type Outside {
  work: Text,           // the folder from which the tools' relative paths begin
  ignored: List<Text>,  // the full paths at which nothing is an input
  digests: Digests = Digests.new(),

  // Each of those files as this round of work first found it, apart from those that it has written.
  pub readonly version: Version = Map(),
  written: Set<Text> = Set(),
}

// How things stood when a pass began. Contents won't do, since a save may be undone.
pub type PassStart { time: system.FileTime, stamps: Map<Text, List<Stamp>> }

pub fn Outside.new(work: Path, ignored: [Text]) -> Outside {
  Outside { work: work.display(), ignored }
}

pub fn Outside.path(self, name: Str) -> Path {
  system.any_path(if name.starts_with("/") { name } else { "{@work}/{name}" })
}

pub fn is_within(path: Path, place: Path) -> Bool {
  scanner.if_usable(() => some(io.is_within(path, place))) == true
}

// Ignoring a folder above hers leaves her own files as they were.
fn Outside.is_ignored(self, name: Str) -> Bool {
  @ignored.any(place => {
    "{tex_files.plain_path(name) else name}/".starts_with("{place}/")
      or is_within(@path(name), @path(place))
  }) and not is_within(@path(name), ".")
}

// Those of these files that belong in the version and aren't there yet.
fn Outside.names_to_add(self, names: Set<Text>) -> List<Text> {
  names.keys().filter(name => is_outside(name) and not (@version.has(name) or @is_ignored(name)))
}

// `names_read` are the inputs of the build that the round begins from.
pub fn Outside.begin_round(edit self, names_read: Set<Text>) {
  @version = @scan(@version.keys() + @names_to_add(names_read))
  @written = Set()
}

// Takes in what a pass has opened so far.
pub fn Outside.note(edit self, opened: Recording) {
  @written.add_all(opened.outputs.filter(name => is_outside(name)))
  for name, digest in @scan(@names_to_add(opened.inputs)) { @version[name] = digest }

  // A cache may be read by one path and written by another.
  caches = @written.filter_map(name => @find(name))
  for name in @version.keys() {
    if @written.has(name)
        or (@find(name) is some(file) and caches.any(cache => cache.is_same_file(file))) {
      @version.swap_remove(name)
    }
  }
}

pub fn Outside.pass_start(self) -> PassStart {
  stamps = Map.of(@version.keys(), name => (copy name, @stamps_of(name)))
  PassStart { time: system.FileTime.of(Clock.now()), stamps }
}

// Returns a file that the pass has opened and that was saved after it began. Call `note` first.
pub fn Outside.find_save(self, opened: Recording, start: PassStart) -> Text? {
  var folders = Set<Text>()
  for name in opened.inputs {
    if not @version.has(name) { continue }
    if @was_saved(name, start) { return name }

    var path = name[..]
    while path.cut_last('/') is (parent, some(_)) and folders.add(parent) {
      if @was_moved(parent, start) { return name }
      path = parent
    }
  }

  none
}

// Moving a folder only sets its time of last change, while a new entry sets both of its times.
fn Outside.was_moved(self, folder: Str, start: PassStart) -> Bool {
  @entry("{folder}/", follow: true) is some(entry)
    and entry.modified <= start.time < entry.changed <= system.FileTime.of(Clock.now())
}

fn Outside.was_saved(self, name: Str, start: PassStart) -> Bool {
  var stamps = @stamps_of(name)
  if start.stamps.get(name) is some(before) { return stamps != before }

  // The first pass to name a file can only go by the clock. If the file has gone, so has its stamp,
  // but its folder's shows that.
  if @entry(name, follow: true) is none
      and @entry("{name.cut_last('/').0}/", follow: true) is some(folder) {
    stamps.push(Stamp.new(folder))
  }

  stamps.any(stamp => stamp.changed > start.time)
}

// The stamps of the files that a path stands for, and of the symbolic links along it.
fn Outside.stamps_of(self, name: Str) -> List<Stamp> {
  var entries = (@databases_for(name) + [copy name]).filter_map(file => @find(file)), path = name
  while path.cut_last('/') is (parent, some(_)) {
    if @entry(path, follow: false) is some(entry) and entry.kind is :link { entries.push(entry) }
    path = parent
  }

  entries.map(entry => Stamp.new(entry))
}

// The present contents of those of these files that are outside the copy.
pub fn Outside.scan(edit self, names: [Text]) -> Version {
  var found = Map<Text, Digest>()
  for name in names {
    if is_outside(name) {
      found[name] = @digest_of(name) else @digest_of_pattern(name) else absent
    }
  }

  found
}

fn Outside.entry(self, name: Str, follow: Bool) -> unix.Metadata? {
  scanner.if_usable(() => file_details.metadata(@path(name), follow))
}

// Returns none unless there's a regular file.
fn Outside.find(self, name: Str) -> unix.Metadata? {
  entry = try @entry(name, follow: true)
  if entry.kind is :file { entry } else { none }
}

fn Outside.digest_of(edit self, name: Str) -> Digest? {
  (path, file) = (@path(name), try @find(name))
  scanner.if_usable(() => some(@digests.of(name, path, file)))
}

fn Outside.digest_of_pattern(edit self, pattern: Str) -> Digest? {
  found = @databases_for(pattern).map(name => (name, @digest_of(name)))
  if found.is_empty() { none } else { sha256.sha256("{found}") }
}

// As in her own folder, a pattern of Biber's stands for any database.
fn Outside.databases_for(self, pattern: Str) -> List<Text> {
  (folder, some(last)) = pattern.cut_last('/') else return []
  if not tex_files.is_pattern(last) { return [] }
  names = scanner.if_usable(() => some(io.list_names(@path("{folder}/")))) else return []
  names
    .filter(name => name.ends_with(".bib"))
    .map(name => "{folder}/{name}")
    .filter(name => not @is_ignored(name))
}
