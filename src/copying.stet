// Keeps a copy of the PDF under the name that she chose.
part of session

type Copying = saved | had_bytes | is_input

// Keeps the file that's at the path to begin with from calling for a run. If it may be a figure,
// the tools are still given it, so that the next build to settle says whether it's read.
fn set_copy_aside(edit sources: Sources, edit remembered: Build) {
  files = sources.scan().files
  names = sources.names_of_pdf_copy()
  remembered.overlook(files, names)
  names_read = remembered.names_read()
  if names.all(name => not names_read.has(name) and is_last_document(files.get(name), remembered)) {
    sources.hide_pdf_copy()
  }
}

fn is_last_document(digest: contents.Digest?, remembered: Build) -> Bool {
  shown = scanner.if_usable(() => some(Content.new(io.read(document_path(remembered.job)))))
  digest == shown?.digest or digest == remembered.document()?.digest
}

// Call this once the document has been shown. `inputs` are the sources that it was made from. Only
// a signal makes it fail, so a copy that can't be written never ends a watcher.
fn Session.copy_document(edit self, attempt: Attempt, inputs: Version) -> Verdict fails Canceled {
  claim if (old @settings).pdf_copy is none { Session.save_copy never called }
  claim before Session.save_copy(_, _, bytes, checked) {
    attempt.build.document() is some(made)
      and bytes == made.bytes.value
      and every name, _ in inputs { checked.has(name) }
      and every name in attempt.build.names_opened_outside() { checked.has(name) }
  }

  file = copy @settings.pdf_copy else return :settled
  document = attempt.build.document() else panic("it has been shown")
  names_read = Set.of(inputs.keys()).union(attempt.build.names_opened_outside())
  copying = @save_copy(file.path(), document.bytes.value, names_read) catch e {
    if tasks.is_canceled() { fail Canceled {} }
    return not_copied(file, "{e.reason}")
  }

  if copying is :is_input {
    return not_copied(file, "it's one of the document's sources")
  }

  if copying is :saved { say("Copied to {file.text()}.") }
  :settled
}

fn not_copied(file: cli.File, reason: Str) -> Verdict {
  say("Not copied to {file.text()}: {reason}.")
  :not_copied
}

fn Session.save_copy(edit self, path: Path, bytes: [u8], names_read: Set<Text>) -> Copying {
  // It makes no folder, and a save replaces the file in one step.
  claim never uses files except [files.read, io.save, io.sync, io.sync_parent]
  claim before io.save(target, saved, _) {
    identical(target, path)
      and saved == bytes
      and last has_bytes(compared_at, compared) returned false
      and identical(compared_at, path)
      and compared == bytes
      and last Sources.is_among(_, checked_at, checked) returned false
      and identical(checked_at, path)
      and identical(checked, names_read)
  }

  claim if succeeds { (result is :saved) == (io.save returned _) }

  is_input = @sources.is_among(path, names_read)
  if not is_input { @sources.hide_pdf_copy() }

  has_them = has_bytes(path, bytes)
  if is_input and not has_them { return :is_input }
  put_bytes(path, bytes, has_them)
  if has_them { :had_bytes } else { :saved }
}

// Reading a named pipe would wait for a writer.
fn has_bytes(path: Path, bytes: [u8]) -> Bool {
  file = io.stat(path) else return false
  file.kind is :file and file.size == bytes.size and io.read(path) == bytes
}
