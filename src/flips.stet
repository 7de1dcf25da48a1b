// Says what keeps changing in a document that doesn't settle.
import ./attempt { Attempt }
import ./contents { Content }
import ./tex_files

// Lists the helper files that have changed since the pass at position `first` began. Under each are
// the references that changed, with the values that they went through. `hers` has the sources that
// LaTeX overwrote, which a pass finds when there's no helper to hide them.
pub fn describe(attempt: Attempt, first: Size, hers: Map<Text, Content>) -> List<Text> {
  var states = attempt.passes[first..].map(pass => copy pass.helpers)
  states.push(attempt.build.helpers)
  for edit state in states {
    for name, content in hers {
      if not state.has(name) { state[name] = content }
    }
  }

  // LaTeX may have looked for a file that has only just appeared.
  var names = attempt.names_read()
  names.extend(attempt.build.helpers.keys().filter(name => not states[0].has(name)))

  var lines = List<Text>()
  for name in names.keys().sorted() {
    versions = states.map(state => copy state.get(name))
    if not varies(versions) { continue }
    lines.push("  {name}")
    for change in changes_in(versions) { lines.push("    {change}") }
  }

  lines
}

fn varies<T: Equal>(values: [T]) -> Bool { values.any(value => value != values[0]) }

fn changes_in(versions: [Content?]) -> List<Text> {
  texts =
    versions.map(version => if version is some(file) { file.bytes.value.utf8_lossy() } else { "" })
  changes = changed_references(texts)
  if not changes.is_empty() { return changes }
  if versions.any(version => version is none) {
    return [versions.map(version => if version is none { "missing" } else { "there" }).join(" -> ")]
  }

  first_changed_line(texts)
}

fn changed_references(texts: [Text]) -> List<Text> {
  tables = texts.map(text => tex_files.references(text))
  var names = Set<Text>()
  for references in tables { names.extend(references.keys()) }
  names.keys().filter_map(name => {
    values = tables.map(references => copy (references.get(name) else "undefined"))
    if varies(values) { "{name}: {values.join(" -> ")}" } else { none }
  })
}

fn first_changed_line(texts: [Text]) -> List<Text> {
  files = texts.map(text => text.lines())
  for at in 0..(files.map(lines => lines.size).max() else 0) {
    values = files.map(lines => lines.get(at) else "(the end)")
    if varies(values) { return ["line {at + 1}: {values.join(" -> ")}"] }
  }

  []
}
