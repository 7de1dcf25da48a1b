// Calls for a run although nothing that the last one read has changed.
//
// A build has no flag for that. LaTeX is due whenever the files don't match its last pass's
// footprint, so a pass is called for by making the footprint ask for what isn't there. Unlike a
// flag, that says which files the pass is needed for, and it lapses if they come back by
// themselves.
part of build

// From now on, LaTeX is due unless these files have these contents.
fn Build.insist_on(edit self, files: Version) {
  edit last = @typesetting else return
  for name, digest in files { last.footprint.inputs[name] = digest }
}

// Calls for another pass to make these lost files again, by insisting on them as it left them.
pub fn Build.call_for_lost(edit self, names: Set<Text>) {
  claim identical(self, Build { ..old self, typesetting: @typesetting })
  claim every name: Text { @is_renewed(name) == (old self).is_renewed(name) }

  @insist_on(contents.select((@typesetting else return).left, names.keys()))
}

// Drops these helpers, and calls for another pass to make them again. The last one may not have
// read them, as when it has only just made them, so it's made to insist on those.
pub fn Build.drop_to_remake(edit self, names: Set<Text>) {
  claim every name, _ in old @helpers { @helpers.has(name) == not names.has(name) }
  claim every name, helper in @helpers { (old @helpers).get(name)?.digest == helper.digest }
  claim @has_pass_of(old self)

  unread = names.keys().filter(name => @typesetting?.footprint.inputs.get(name) is none)
  @insist_on(contents.select(contents.digests(@helpers), unread))
  @drop_helpers(names)
}

// Has every tool but her steps run again, from the helpers that are here. This is for a build whose
// record of what they read can't be trusted, so there's no file to insist on, and the record is
// emptied. Every file is new to an empty footprint, and no tool's real request is empty.
pub fn Build.forget_inputs(edit self) {
  if edit @typesetting is some(last) { last.footprint = Footprint.new(Map(), Set()) }

  // The keys stay, since they say which products are the usual tools'.
  for tool in @requests.keys() { @requests[tool] = Map() }
}
