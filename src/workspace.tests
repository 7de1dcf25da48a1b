import file_details
import system { FakeDisk }
import ./support/samples { contents_of, version_of }
import ./sources { Filter }

with Fs, Disk, FileInfo, FileControl = FakeDisk.new()

const work: Path = ".settle/work"

fn put(path: Str, text: Str) { Fs.files[path] = copy text.bytes }

fn work_listing() -> Listing {
  var scanner = Scanner.new(work, follows_links: false)
  scanner.scan(_ => true)
}

table Litter {
  overwritten_source
  removed_source
  stray_file
  file_for_folder
  folder_for_file
  link
}

test "whatever a pass left, the next one finds just the sources and the helpers" {
  put("t.tex", "main")
  put("ch/a.tex", "chapter")
  io.make_folders("empty")
  var sources = Sources.new(Filter { job: "t" }, work), workspace = Workspace.new(work)
  wanted = sources.scan()
  helpers = contents_of([("t.aux", "good"), ("cache/x", "cached")])
  expect workspace.fill(sources, wanted, helpers) == wanted.files
  clean = work_listing()
  expect clean.files == version_of([
    ("t.tex", "main"),
    ("ch/a.tex", "chapter"),
    ("t.aux", "good"),
    ("cache/x", "cached"),
  ])
  expect clean.folders.keys().sorted().join(" ") == "cache ch empty"
  expect workspace.generated_files(wanted.files) == helpers

  io.save("{work}/t.aux", "torn")
  match each(Litter.all) {
    :overwritten_source => io.save("{work}/t.tex", "junk")
    :removed_source => io.remove("{work}/ch/a.tex")
    :stray_file => put(".settle/work/new/deep/t.toc", "junk")
    :file_for_folder => {
      io.remove_tree("{work}/ch")
      io.save("{work}/ch", "junk")
    }
    :folder_for_file => {
      io.remove("{work}/t.tex")
      io.make_folders("{work}/t.tex/a")
    }
    :link => {
      io.remove_tree("{work}/ch")
      file_details.make_symlink("/here/ch", "{work}/ch")
    }
  }

  expect workspace.fill(sources, wanted, helpers) == wanted.files
  var found = work_listing()
  edit restored = found.details.get("t.aux") else panic("it's there")
  restored.modified = clean.details.get("t.aux")?.modified else panic("it was there")
  expect found == clean and sources.scan() == wanted
}

test "a save between the scan and the copy shows in the version" {
  put("t.tex", "old")
  put("gone.tex", "")
  var sources = Sources.new(Filter { job: "t" }, work), workspace = Workspace.new(work)
  wanted = sources.scan()
  io.save("t.tex", "new")
  io.remove("gone.tex")
  expect workspace.fill(sources, wanted, Map()) == version_of([("t.tex", "new")])
}

test "a file of any size is copied whole" {
  size = each(0, 1 << 18, 1 << 19) + each(0, 1)
  contents = Content.new(List.filled_by(size, at => u8(at % 251)))
  Fs.files["figure"] = contents.bytes.value
  var sources = Sources.new(Filter { job: "t" }, work), workspace = Workspace.new(work)
  wanted = sources.scan()
  expect wanted.files.get("figure") == contents.digest
  expect workspace.fill(sources, wanted, Map()) == wanted.files
  expect io.read("{work}/figure") == contents.bytes.value
}

test "all her files and folders are copied, with each helper that has room beside them" {
  paths = ["a", "a/b", "a/b/c", "ab"]
  (hers, helper, is_folder) = (each(paths), each(paths), each(false, true))
  if is_folder { io.Folder.open_to_edit(".").make_folders(hers) } else { put(hers, "same") }
  var sources = Sources.new(Filter { job: "t" }, work), workspace = Workspace.new(work)
  wanted = sources.scan()
  expect workspace.fill(sources, wanted, contents_of([(helper, "same")])) == wanted.files

  // The model is what her own folder would hold if the helper were put there.
  top = io.Folder.open_to_edit(".")
  {
    if helper.cut_last('/') is (parent, some(_)) { top.make_folders(parent) }
    top.save(helper, "same")
  } catch e {
    expect e.reason is :is_folder | :not_folder
  }

  (found, expected) = (work_listing(), sources.scan())
  expect found.files == expected.files and found.folders == expected.folders
}

fn details_of(path: Path) -> (Int, system.FileTime) {
  file = file_details.metadata(path, false) else panic("it's there")
  (file.mode, file.modified)
}

test "a copy has her file's permissions and time, even after either has been given others" {
  put("plot", "script")
  var sources = Sources.new(Filter { job: "t" }, work), workspace = Workspace.new(work)
  changed: Path = if each(false, true) { "plot" } else { "{work}/plot" }
  _ = workspace.fill(copy sources, sources.scan(), Map())
  for (mode, seconds) in [(0o755, 1000), (0o600, 1000), (0o600, 2000)] {
    time = system.FileTime.from_seconds(seconds)
    if each(false, true) { io.save(changed, "{mode} {seconds}") }
    file_details.chmod(changed, mode)
    file_details.set_times(changed, time, time)
    _ = workspace.fill(copy sources, sources.scan(), Map())
    expect details_of("{work}/plot") == details_of("plot")
  }
}

test "a file in the work folder is never read-only, or from the future" {
  put("plot", "script")
  (_, now) = details_of("plot")
  future = system.FileTime.from_seconds(now.seconds + 3600)
  file_details.set_times("plot", future, future)
  file_details.chmod("plot", 0o555)
  var sources = Sources.new(Filter { job: "t" }, work), workspace = Workspace.new(work)
  _ = workspace.fill(copy sources, sources.scan(), Map())
  (mode, modified) = details_of("{work}/plot")
  expect mode == 0o755 and modified.seconds == now.seconds
}

test "a disk that has no permissions will do" {
  Fs.fixed_mode = 0o555
  Fs.ignores_modes = true
  put("t.tex", "main")
  var sources = Sources.new(Filter { job: "t" }, work), workspace = Workspace.new(work)
  expect workspace.fill(copy sources, sources.scan(), Map()) == version_of([("t.tex", "main")])
}
