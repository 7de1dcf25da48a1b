// Writes the PDF that she's looking at.
part of session

fn document_path(job: Str) -> Path { "./{job}.pdf" }

fn display(attempt: Attempt) {
  proved require attempt.build.is_settled(attempt.sources)
  proved require attempt.has_settled_steps()

  claim never uses files except [files.read, io.save, io.sync, io.sync_parent]
  claim before io.save(_, bytes, _) {
    attempt.build.document() is some(made) and bytes == made.bytes.value
  }

  document = attempt.build.document() else panic("an attempt that made no document has failed")
  path = document_path(attempt.build.job)

  // Unlike the copy, it's read whatever it is, so one that can't be is an error and isn't replaced.
  has_them = io.exists(path) and io.read(path) == document.bytes.value
  put_bytes(path, document.bytes.value, has_them)
}

// Leaves these bytes safely on the disk. A save replaces the file in one step, so nobody finds a
// part of it. One that has them already isn't saved, or a viewer would load it again and a shared
// folder would upload it again. But the run that did save it may have failed to sync.
fn put_bytes(path: Path, bytes: [u8], has_them: Bool) {
  if has_them {
    io.sync(path)
    io.sync_parent(path)
  } else {
    io.save(path, bytes)
  }
}
