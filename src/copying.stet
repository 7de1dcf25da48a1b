// Keeps a copy of the PDF under the name that she chose.
part of session

type Copying = saved | had_bytes | is_input

// Call this once the document has been shown. `inputs` are the sources that it was made from.
fn Session.copy_document(self, attempt: Attempt, inputs: Version) -> Verdict {
  path = @settings.pdf_copy else return :settled
  document = attempt.build.document() else panic("it has been shown")
  copying = @save_copy(path, document.bytes.value, inputs) catch e {
    if tasks.is_canceled() { fail Canceled {} }
    return not_copied(path, "{e.reason}")
  }

  if copying is :is_input {
    return not_copied(path, "it's one of the document's sources")
  }

  if copying is :saved { say("Copied to {path.display()}.") }
  :settled
}

fn not_copied(path: Path, reason: Str) -> Verdict {
  say("Not copied to {path.display()}: {reason}.")
  :not_copied
}

fn Session.save_copy(self, path: Path, bytes: [u8], inputs: Version) -> Copying {
  // Each write makes a shared folder upload it again.
  if has_bytes(path, bytes) { return :had_bytes }
  if @sources.is_among(path, inputs) { return :is_input }
  io.save(path, bytes)
  :saved
}

// Reading a named pipe would wait for a writer.
fn has_bytes(path: Path, bytes: [u8]) -> Bool {
  file = io.stat(path) else return false
  file.kind is :file and file.size == bytes.size and io.read(path) == bytes
}
