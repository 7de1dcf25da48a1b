import system { FakeDisk }
import ./support/samples { names, version_of }

with Fs, Disk, FileInfo, FileControl = FakeDisk.new()

fn put(files: [(Str, Str)]) {
  for (name, text) in files { Fs.files[name] = copy text.bytes }
}

test "every file is found, apart from those that are left out" {
  put([("top/a", "1"), ("top/b/c/d", "2"), ("top/.git/e", "3")])
  io.make_folders("top/empty")
  var scanner = Scanner.new("top", follows_links: false)
  listing = scanner.scan(name => name != ".git")
  expect listing.details.keys() == listing.files.keys()
  expect listing == Listing {
    details: listing.details,
    files: version_of([("a", "1"), ("b/c/d", "2")]),
    folders: names(["b", "b/c", "empty"]),
  }
}

test "a second write of the same size in the same tick is seen" {
  put([("top/a", "1")])
  var scanner = Scanner.new("top", follows_links: false)
  _ = scanner.scan(_ => true)
  io.open_to_write("top/a").write_at(0, "2")
  expect scanner.scan(_ => true).files == version_of([("a", "2")])
}

test "an old file is read once, until it changes" {
  Fs.time = 0
  io.make_folders("top")
  io.save("top/a", "1")
  var scanner = Scanner.new("top", follows_links: false)
  expect scanner.scan(_ => true).files == version_of([("a", "1")])
  opened = Disk.open.calls.size
  expect scanner.scan(_ => true).files == version_of([("a", "1")])
  expect Disk.open.calls.size == opened

  Fs.time += 1_000_000_000
  io.open_to_write("top/a").write_at(0, "2")
  expect scanner.scan(_ => true).files == version_of([("a", "2")])
}

test "a save that keeps an old file's size and time is seen" {
  Fs.time = 0
  io.make_folders("top")
  io.save("top/a", "1")
  before = file_details.metadata("top/a", false) else panic("it was saved")
  var scanner = Scanner.new("top", follows_links: false)
  _ = scanner.scan(_ => true)

  Fs.time += 1_000_000_000
  io.open_to_write("top/a").write_at(0, "2")
  file_details.set_times("top/a", before.modified, before.accessed)
  expect scanner.scan(_ => true).files == version_of([("a", "2")])
}

test "a disk error is never taken for a missing file" {
  put([("top/a", "1"), ("top/b/c", "2")])
  var scanner = Scanner.new("top", follows_links: false)
  call = each(0..=40)
  Fs.failing_calls = [call]
  listing = scanner.scan(_ => true) catch _ {
    expect call < 40  // So no call was left out.
    return
  }

  expect listing.files == version_of([("a", "1"), ("b/c", "2")])
}

test "links are followed only if that's asked for, and never round in a circle" {
  put([("top/a", "1"), ("library/refs.bib", "2")])
  file_details.make_symlink("/here/library", "top/shared")
  file_details.make_symlink("/here/top", "top/again")
  file_details.make_symlink("/here/gone", "top/broken")

  var following = Scanner.new("top", follows_links: true)
  listing = following.scan(_ => true)
  expect listing.files == version_of([("a", "1"), ("shared/refs.bib", "2")]) and listing.has_links
  expect listing.unusable.sorted().join(" ") == "again broken"

  var plain = Scanner.new("top", follows_links: false)
  expect plain.scan(_ => true).unusable.sorted().join(" ") == "again broken shared"
}
