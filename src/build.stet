// A build is all that the successful passes have left: the helper files, the document, and what
// each tool last read. It's a plain value, so a pass that fails can't have touched it.
part reruns

import bytes { Bytes }
import ./contents { Content, Footprint, Version }
import ./planner { Recipe, Step }
import ./steps
import ./tex_files { Recording }
import ./tools { Tool }

// What a successful pass left. `helpers` are all those in the work folder, whoever wrote them.
pub data Output {
  product: Content?,
  helpers: Map<Text, Content>,
  recording: Recording,
  program_writes: Set<Text> = Set(),  // those of its outputs that a program started by LaTeX wrote
}

// Whether the pass, which began with `files`, is known to have written a helper that it left.
pub spec fn Output.has_written(self, name: Text, files: Version) -> Bool {
  @helpers.get(name) is some(left)
    and (@recording.outputs.has(name) or files.get(name) != left.digest)
}

pub spec fn Output.names_written(self, files: Version) -> [Text] {
  claim every name: Text { result.has(name) == @has_written(name, files) }

  @helpers.keys().filter(name => @has_written(name, files))
}

// LaTeX's latest pass.
pub data Typesetting {
  footprint: Footprint,
  rewritten: Set<Text>,  // the files that it wrote although they were there already
  document: Content?,    // none if there was nothing to print yet

  // All that it recorded reading, even if that's no input, as a cache or an ignored file isn't. A
  // write-once file stands for whatever the pass that made it read, so that's here too.
  opened: Set<Text> = Set(),

  left: Version = Map(),  // the files that LaTeX has made, as this pass left them

  // The helpers that a started program was the last to write, in this pass or any before it.
  program_helpers: Set<Text> = Set(),
}

pub Typesetting is Bytes { program_helpers as "unrecorded" }

// What `left` has for a file that LaTeX wrote where a step's output is. Its contents were never
// taken in, and no file has this digest, so it's lost as soon as the output stops hiding it.
const never_seen: contents.Digest = [0; 32]

// An output of one of her steps.
pub data Made { content: Content, recipe: Recipe }

pub fn made_by(recipe: Recipe, outputs: Map<Text, Content>) -> Map<Text, Made> {
  var made = Map<Text, Made>()
  for name, content in outputs { made[name] = Made { content, recipe } }
  made
}

// Whether these have all that the step makes by this recipe.
pub fn has_run(made: Map<Text, Made>, step: Step, recipe: Recipe) -> Bool {
  step.outputs.all(name => made.get(name) is some(output) and output.recipe == recipe)
}

pub type Build {
  pub readonly job: Text,
  pub readonly helpers: Map<Text, Content> = Map(),
  pub readonly typesetting: Typesetting? = none,
  pub readonly requests: Map<Tool, Version> = Map(),  // what each other tool last read
  pub readonly overwritten: Version = Map(),          // the sources that LaTeX's helpers hide
  // the steps' outputs, which only the steps can change
  pub readonly made: Map<Text, Made> = Map(),
}

pub Build is Bytes { removed = ["awaited"] }

pub fn Build.new(job: Str) -> Build { Build { job } }

// The files that a tool would find. A helper hides a source that a pass has overwritten, and a
// step's output hides either.
pub fn Build.files(self, sources: Version) -> Version {
  claim every name: Text {
    result.get(name)
      == if @made.get(name) is some(output) {
        output.content.digest
      } else if @helpers.get(name) is some(helper) {
        helper.digest
      } else {
        sources.get(name)
      }
  }

  var files = copy sources
  for name, helper in @helpers { files[name] = helper.digest }
  for name, output in @made { files[name] = output.content.digest }
  files
}

// The helpers and the steps' outputs together.
pub fn Build.generated(self) -> Map<Text, Content> {
  var generated = copy @helpers
  for name, output in @made { generated[name] = output.content }
  generated
}

// The steps that apply. One whose input LaTeX has to make again still does.
pub fn Build.plan(self, lines: [steps.Line], sources: Version) -> List<Step> {
  if lines.is_empty() { return [] }
  helpers = Set.of(@helpers.keys()).union(@names_lost(sources))
  planner.plan(@job, lines, contents.names_inside(sources), helpers)
}

// The files that LaTeX made and that a tool would no longer find, apart from those that a step's
// output hides. They were dropped to be made again, or gave way to her copy.
pub fn Build.names_lost(self, sources: Version) -> Set<Text> {
  claim if @typesetting is some(pass) {
    every name, digest in pass.left {
      result.has(name) or @made.has(name) or @files(sources).get(name) == digest
    }
  }

  last = @typesetting else return Set()
  lost = last.left.filter((name, digest) => {
    not @made.has(name) and (@helpers.get(name)?.digest else sources.get(name)) != digest
  })

  Set.of(lost.keys())
}

// Those of them that one of these steps or another tool is to read, or that a tool would make in
// LaTeX's place.
pub fn Build.names_awaited(self, sources: Version, plan: [Step]) -> Set<Text> {
  claim every step in plan {
    every name in step.inputs { result.has(name) == @names_lost(sources).has(name) }
  }

  lost = @names_lost(sources)
  if lost.is_empty() { return lost }

  // A request only names files that are there, so it's made as if the lost ones were back.
  last = @typesetting else panic("only a pass can have left a file")
  var restored = copy sources, wanted = Set.of(plan.flat_map(step => copy step.inputs))
  for name, digest in contents.select(last.left, lost.keys()) { restored[name] = digest }
  for tool in Tool.all {
    request = @request(tool, restored) else continue
    wanted.extend(request.keys() + [tool.product(@job)])
  }

  lost.intersection(wanted)
}

// What a bibliography or index tool would read, or none if the document doesn't ask for it, or a
// step or LaTeX's own pass has taken its place.
pub fn Build.request(self, tool: Tool, sources: Version) -> Version? {
  if @made.has(tool.product(@job)) or @is_replaced_by_pass(tool) { return none }
  tool.request(@job, @generated(), @files(sources))
}

// Whether LaTeX's own pass made the tool's product, which is then a helper like any other.
fn Build.is_replaced_by_pass(self, tool: Tool) -> Bool {
  @helpers.has(tool.product(@job)) and not @is_from_usual_tool(tool.product(@job))
}

// The databases and the style of a bibliography that LaTeX's own pass makes.
pub fn Build.inputs_of_replaced_tools(self) -> Set<Text> {
  replaced = Tool.all.filter(tool => @is_replaced_by_pass(tool))
  Set.of(replaced.flat_map(tool => tool.files_named(@job, @generated())))
}

// Whether the tool's inputs differ in content from those of its last run.
pub fn Build.is_due(self, tool: Tool, sources: Version) -> Bool {
  if tool is :latex {
    return not (@typesetting is some(last) and last.footprint.matches(@files(sources)))
  }

  request = @request(tool, sources) else return false
  @requests.get(tool) != request or not @helpers.has(tool.product(@job))
}

pub spec fn Build.is_settled(self, sources: Version) -> Bool {
  every tool: Tool { not @is_due(tool, sources) }
}

pub fn Build.document(self) -> Content? { copy (try @typesetting).document }

// The names of the files that any tool or step read in its last run, and of the steps file.
pub fn Build.names_read(self) -> Set<Text> {
  claim if @typesetting is some(pass) {
    every name, _ in pass.footprint.inputs { result.has(name) }
  }

  claim every _, inputs in @requests {
    every name, _ in inputs { result.has(name) }
  }

  var names = Set<Text>()
  if @typesetting is some(last) { names.extend(last.footprint.inputs.keys()) }
  for _, request in @requests { names.extend(request.keys()) }
  for _, output in @made { names.extend(output.recipe.inputs.keys()) }
  names.add(steps.file_name(@job))
  names
}

// The files outside the copy that a tool is known to have read, whether or not they're inputs.
pub fn Build.names_opened_outside(self) -> Set<Text> {
  claim if @typesetting is some(pass) {
    every name in pass.opened { result.has(name) or not contents.is_outside(name) }
  }

  var names = copy (@typesetting?.opened else Set())
  for tool in Tool.all { names.extend(tool.files_named(@job, @generated())) }
  names.filter(name => contents.is_outside(name))
}

// Takes in what a good pass of LaTeX on these sources left. A started program's helpers, and those
// named in `to_keep`, are kept even if LaTeX doesn't seem to have touched them. `also_read` count
// as its inputs, besides those in the recording.
pub fn Build.record_pass(
  edit self,
  sources: Version,
  output: Output,
  to_keep: Set<Text> = Set(),
  also_read: Set<Text> = Set(),
) {
  proved require every name, _ in output.helpers { not @made.has(name) }

  // The document is that of LaTeX's latest pass, and is kept with what that pass read.
  claim @typesetting is some(last)
    and identical(last.document, output.product)
    and every name in output.recording.inputs {
      last.footprint.inputs.get(name) == (old self).files(sources).get(name)
        and last.opened.has(name)
    }

  claim @typesetting is some(last) and every name in also_read {
    last.footprint.inputs.get(name) == (old self).files(sources).get(name)
  }

  // Each helper is kept with the version of her copy that it hides, if she has one.
  claim every name, _ in @helpers { @overwritten.get(name) == sources.get(name) }
  claim every name, kept in @helpers { output.helpers.get(name)?.digest == kept.digest }

  // A helper only counts as rewritten if the pass wrote it.
  claim if @typesetting is some(last) {
    every name, after in @helpers {
      if last.rewritten.has(name) and (old @helpers).get(name) is some(before) {
        output.recording.outputs.has(name) or after.digest != before.digest
      }
    }
  }

  // Whatever the pass wrote is kept as it was left, even if the recording doesn't have it.
  claim every name, left in output.helpers {
    if output.has_written(name, (old self).files(sources))
        and not tools.is_product_name(@job, name) {
      @helpers.get(name)?.digest == left.digest
    }
  }

  @record_typesetting(@files(sources), output, to_keep, also_read)
  @drop_unwanted_products(sources)
  @overwritten = contents.select(sources, @helpers.keys())
  @note_left(sources, output.recording.outputs)
}

// Takes in the bibliography or the index from a good run of its usual tool.
pub fn Build.record_tool(edit self, tool: Tool, sources: Version, output: Output) {
  claim identical(@typesetting, old @typesetting)

  request = @request(tool, sources) else panic("a tool runs only on request")
  @requests[tool] = request
  @helpers[tool.product(@job)] = output.product else panic("only LaTeX may make nothing")
}

// A file that the pass wrote isn't among the helpers if it equals her copy, or a step's output
// hides it.
fn Build.note_left(edit self, sources: Version, written: Set<Text>) {
  claim identical(self, Build { ..old self, typesetting: @typesetting })
  claim if old @typesetting is some(before) {
    @typesetting is some(after) and identical(after, Typesetting { ..before, left: after.left })
  }

  var left = contents.select(sources, written.keys().filter(name => not contents.is_outside(name)))
  for name in written.filter(name => @made.has(name)) { left[name] = never_seen }
  for name, helper in @helpers.filter((name, _) => not @is_from_usual_tool(name)) {
    left[name] = helper.digest
  }

  edit last = @typesetting else panic("a pass has just been taken in")
  last.left = left
}

// Takes in the outputs of a step's good run.
pub fn Build.record_step(edit self, sources: Version, made: Map<Text, Made>) {
  claim identical(self, Build { ..old self, made: @made, helpers: @helpers, requests: @requests })
  claim every name, helper in @helpers { (old @helpers).get(name)?.digest == helper.digest }

  for name, output in made { @made[name] = output }
  @helpers.retain((name, _) => not made.has(name))
  @drop_unwanted_products(sources)
}

// Drops the steps' outputs, apart from these.
pub fn Build.keep_outputs(edit self, sources: Version, names: Set<Text>) {
  claim identical(self, Build { ..old self, made: @made, helpers: @helpers, requests: @requests })
  claim every name, helper in @helpers { (old @helpers).get(name)?.digest == helper.digest }

  @made.retain((name, _) => names.has(name))
  @drop_unwanted_products(sources)
}

fn Build.record_typesetting(
  edit self,
  files: Version,
  output: Output,
  to_keep: Set<Text>,
  also_read: Set<Text>,
) {
  claim @typesetting is some(last) and every name, helper in @helpers {
    if last.rewritten.has(name) {
      output.recording.outputs.has(name) or files.get(name) != helper.digest
    }
  }

  claim @typesetting is some(last) and every name, left in output.helpers {
    if output.has_written(name, files) {
      @helpers.get(name)?.digest == left.digest and last.rewritten.has(name) == files.has(name)
    }
  }

  claim every name, kept in @helpers { output.helpers.get(name)?.digest == kept.digest }

  var program_helpers =
    (@typesetting?.program_helpers else Set()).difference(output.recording.outputs)
  program_helpers.add_all(output.program_writes)
  var helpers = Map<Text, Content>(), rewritten = Set<Text>()
  for name, helper in output.helpers {
    invariant every done, kept in helpers { output.helpers.get(done)?.digest == kept.digest }
    invariant every done in rewritten {
      output.recording.outputs.has(done) or files.get(done) != output.helpers.get(done)?.digest
    }

    // On a disk with a coarse clock, only the contents may show what a started program wrote.
    is_written = output.recording.outputs.has(name) or files.get(name) != helper.digest
    if is_written and files.has(name) { rewritten.add(name) }

    // If that's a bibliography or an index, it's no longer the usual tool's.
    if is_written { @requests.retain((tool, _) => tool.product(@job) != name) }

    // A started program may only write a file if it's missing, and dropping that for being unread
    // would make it new to a later pass. Any other is left over from an older version.
    is_read = output.recording.inputs.has(name)
    is_kept = to_keep.has(name) or program_helpers.has(name) or @is_from_usual_tool(name)
    if is_written or is_read or is_kept { helpers[name] = helper }
  }

  program_helpers.retain(name => helpers.has(name))
  found = replace(edit @helpers, helpers)
  earlier = @typesetting.take()
  footprint = Footprint.new(files, output.recording.inputs.union(also_read))
  opened = output.recording.inputs
  @typesetting = Typesetting {
    footprint,
    rewritten,
    document: output.product,
    opened,
    program_helpers,
  }

  if earlier is some(before) and not @names_only_read(found).is_empty() {
    edit last = @typesetting else panic("it has just been set")
    last.opened.add_all(before.opened)
  }
}

// Whether this is a bibliography or an index that its usual tool made, and not LaTeX's own pass.
fn Build.is_from_usual_tool(self, name: Text) -> Bool {
  claim if result { tools.is_product_name(@job, name) }

  @requests.any((tool, _) => tool.product(@job) == name)
}

// LaTeX would go on printing an old bibliography or index after its last entry was removed.
fn Build.drop_unwanted_products(edit self, sources: Version) {
  claim every name, helper in @helpers { (old @helpers).get(name)?.digest == helper.digest }
  claim every name, _ in old @helpers { @helpers.has(name) or tools.is_product_name(@job, name) }

  for tool in @requests.keys() {
    if @request(tool, sources) is none {
      @requests.swap_remove(tool)
      @helpers.swap_remove(tool.product(@job))
    }
  }
}

// The files that this version of the document seems to write in every pass. Any other is either
// another tool's, or dropped by `adapt_to` when LaTeX has to run.
pub fn Build.names_renewed(self) -> Set<Text> {
  claim every name, _ in @helpers { result.has(name) == @is_renewed(name) }

  var names = Set.of(@helpers.keys().filter(name => name.ends_with(".aux")))
  if @typesetting is some(last) { names.add_all(last.rewritten) }
  names
}

pub spec fn Build.is_renewed(self, name: Text) -> Bool {
  name.ends_with(".aux") or (@typesetting is some(last) and last.rewritten.has(name))
}

// The helpers that are only here because LaTeX's last pass, which began with `found`, read them.
// That leaves out the other tools' products and the chapters' .aux files.
pub fn Build.names_only_read(self, found: Map<Text, Content>) -> Set<Text> {
  claim if @typesetting is some(pass) {
    every name, _ in @helpers {
      result.has(name)
        or not found.has(name)
        or pass.rewritten.has(name)
        or tools.is_product_name(@job, name)
        or tools.chapter_files(@job, found).has(name)
    }
  }

  last = @typesetting else return Set()
  chapters = tools.chapter_files(@job, found)
  Set.of(@helpers.keys().filter(name => {
    found.has(name)
      and not (last.rewritten.has(name) or @is_from_usual_tool(name) or chapters.has(name))
  }))
}

// The chapters that the document names and whose references an earlier build had, but this one
// lacks.
pub fn Build.chapters_lost(self, earlier: Build) -> List<Text> {
  tools.chapter_files(@job, @helpers)
    .filter(name => earlier.helpers.has(name) and not @helpers.has(name))
    .map(name => copy name.trim_suffix(".aux"))
}

// Whether LaTeX's last pass is the same, though more files may count as its inputs.
pub spec fn Build.has_pass_of(self, earlier: Build) -> Bool {
  before = earlier.typesetting else return @typesetting is none
  @typesetting is some(after)
    and identical(after.rewritten, before.rewritten)
    and identical(after.opened, before.opened)
    and every name, digest in before.footprint.inputs { after.footprint.inputs.get(name) == digest }
}

// Counts these sources and steps' outputs among the files that LaTeX last read. A helper stands in
// for a source that it hides. They stay among the unread files too, unless they were `seen_read`.
pub fn Build.depend_on(
  edit self,
  sources: Version,
  names: Set<Text>,
  seen_read: Set<Text> = Set(),
) {
  claim identical(@helpers, old @helpers)
  claim @has_pass_of(old self)
  claim if @typesetting is some(after) {
    every name in names { after.footprint.inputs.has(name) or not sources.has(name) }
  }

  // That never calls for another pass on the same sources.
  claim if not (old self).is_due(:latex, sources) { not @is_due(:latex, sources) }

  edit last = @typesetting else return
  for name in names {
    if last.footprint.inputs.has(name) { continue }
    if @made.get(name) is some(output) {
      last.footprint.inputs[name] = output.content.digest
    } else if sources.get(name) is some(digest) {
      last.footprint.inputs[name] = @helpers.get(name)?.digest else digest
      if seen_read.has(name) { last.footprint.unread.swap_remove(name) }
    }
  }
}

// Keeps these files from counting as new to LaTeX's last pass, or as its inputs only because all
// the sources did.
pub fn Build.overlook(edit self, sources: Version, names: Set<Text>) {
  edit last = @typesetting else return
  Footprint { inputs, unread } = copy last.footprint
  counted_all = sources.all((name, _) => inputs.has(name) or not unread.has(name))
  for name in names {
    if counted_all and unread.has(name) { last.footprint.inputs.swap_remove(name) }
    if not inputs.has(name) { last.footprint.unread.add(name) }
  }
}

// For a build that doesn't say which of its helpers are a converter's notes.
pub fn Build.drop_unread_helpers(edit self) {
  @drop_helpers(copy (@typesetting else return).footprint.unread)
}

pub fn Build.drop_helpers(edit self, names: Set<Text>) {
  claim every name, _ in old @helpers { @helpers.has(name) == not names.has(name) }
  claim every name, helper in @helpers { (old @helpers).get(name)?.digest == helper.digest }

  @helpers.retain((name, _) => not names.has(name))
}

pub spec fn Build.hides_no_edit(self, sources: Version) -> Bool {
  every name, _ in @helpers { sources.get(name) == @overwritten.get(name) }
}

// Drops the helpers that would hide an edit in a new version of the sources.
pub fn Build.adapt_to(edit self, sources: Version) {
  claim @has_pass_of(old self)
  claim every name, helper in @helpers { (old @helpers).get(name)?.digest == helper.digest }

  // Once she has changed, added or removed her copy, no helper hides that.
  claim every name, _ in @helpers { sources.get(name) == (old @overwritten).get(name) }

  // While she hasn't, a file that LaTeX writes in each pass stays as it was written.
  claim if old @typesetting is some(previous) {
    every name, helper in old @helpers {
      if previous.rewritten.has(name) and sources.get(name) == (old @overwritten).get(name) {
        @helpers.get(name)?.digest == helper.digest
      }
    }
  }

  claim every name, _ in old @helpers {
    if name.ends_with(".aux") and sources.get(name) == (old @overwritten).get(name) {
      @helpers.has(name)
    }
  }

  claim if (old self).hides_no_edit(sources) and not (old self).is_due(:latex, sources) {
    identical(self, old self)
  }

  claim if @is_due(:latex, sources) {
    every name, _ in @helpers { @is_renewed(name) or tools.is_product_name(@job, name) }
  }

  overwritten = copy @overwritten
  @helpers.retain((name, _) => sources.get(name) == overwritten.get(name))

  // LaTeX writes some files only if they're missing, such as a converted figure. It only reads the
  // .aux files of the chapters that \includeonly leaves out, but those can't be made again.
  if @is_due(:latex, sources) {
    renewed = @names_renewed()
    written_once =
      @helpers.keys().filter(name => not (renewed.has(name) or @is_from_usual_tool(name)))
    @drop_to_remake(Set.of(written_once))
  }
}
