// Keeps a copy of the PDF under the name that she chose.
part of session

// Call this once the document has been shown.
fn Session.copy_document(self, attempt: Attempt) -> Verdict {
  path = @settings.pdf_copy else return :settled
  document = attempt.build.document() else panic("it has been shown")
  is_saved = save_copy(path, document.bytes.value) catch e {
    if tasks.is_canceled() { fail Canceled {} }
    say("Not copied to {path.display()}: {e.reason}.")
    return :not_copied
  }

  if is_saved { say("Copied to {path.display()}.") }
  :settled
}

// Returns false if the file has these bytes already. Each write makes a shared folder upload it.
fn save_copy(path: Path, bytes: [u8]) -> Bool {
  if has_bytes(path, bytes) { return false }
  io.save(path, bytes)
  true
}

// Reading a named pipe would wait for a writer.
fn has_bytes(path: Path, bytes: [u8]) -> Bool {
  file = io.stat(path) else return false
  file.kind is :file and file.size == bytes.size and io.read(path) == bytes
}
