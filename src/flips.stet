// Says what keeps changing in a document that doesn't settle.
import ./attempt { Attempt }
import ./contents { Content }
import ./tex_files { Reference }
import ./tools

// The references that one file defines at one time.
type Definitions = Map<Text, Reference>

// Lists the helper files that have changed since the pass at position `first` began. Under each are
// the references that changed, with the values that they went through. `hers` has the sources that
// LaTeX overwrote, which a pass finds when there's no helper to hide them.
pub fn describe(attempt: Attempt, first: Size, hers: Map<Text, Content>) -> List<Text> {
  var states = attempt.passes[first..].map(pass => copy pass.generated)
  states.push(attempt.build.generated())
  for edit state in states {
    for name, content in hers {
      if not state.has(name) { state[name] = content }
    }
  }

  var names = attempt.names_read(since: first)
  if attempt.next_action() is :cycle(_) {
    // The two ends of a cycle differ only in unread files, and the first's won't come round again.
    // If no pass reads such a file, it only has the time in it.
    names.retain(name => {
      states[0].get(name)?.digest == states[states.size - 1].get(name)?.digest
        or attempt.passes[first..].any(pass => pass.footprint.inputs.has(name))
    })

    states[0] = states[states.size - 1]
  } else {
    // A file that's gone, and that the last pass didn't read, isn't what calls for another.
    last_read = attempt.build.names_read()
    names.retain(name => last_read.has(name) or states[states.size - 1].has(name))

    // LaTeX may have looked for a file that has only just appeared.
    names.extend(attempt.build.generated().keys().filter(name => not states[0].has(name)))
  }

  chapters = states.map(state => tools.chapter_files(attempt.build.job, state))
  var lines = List<Text>()
  for name in names.keys().sorted() {
    versions = states.map(state => copy state.get(name))
    changes = changed_references(definitions_in(name, versions, chapters))
    if changes.is_empty() and not varies(versions) { continue }
    lines.push("  {name}")
    for change in if changes.is_empty() { other_changes(versions) } else { changes } {
      lines.push("    {change}")
    }
  }

  lines
}

fn varies<T: Equal>(values: [T]) -> Bool { values.any(value => value != values[0]) }

// A chapter's file defines nothing while the main one doesn't name it, even if it's still there.
fn definitions_in(name: Str, versions: [Content?], chapters: [Set<Text>]) -> List<Definitions> {
  is_chapter = chapters.any(named => named.has(name))
  if not (is_chapter or varies(versions)) { return [] }  // It may be a large figure.
  List.filled_by(versions.size, at => {
    if versions[at] is some(file) and chapters[at].has(name) == is_chapter {
      tex_files.references(file.bytes.value)
    } else {
      Map()
    }
  })
}

fn flipping_names(history: [Definitions]) -> List<Text> {
  claim every name in result {
    any later in history { later.get(name) != history[0].get(name) }
  }

  claim every one in history {
    every other in history {
      every name, reference in one { other.get(name) == reference or result.has(name) }
    }
  }

  var names = Set<Text>()
  for at, definitions in history {
    invariant every done in history[..at] {
      every name, _ in done { names.has(name) }
    }

    names.extend(definitions.keys())
  }

  names.keys()
    .filter(name => history.any(definitions => definitions.get(name) != history[0].get(name)))
}

fn changed_references(history: [Definitions]) -> List<Text> {
  flipping_names(history).map(name => {
    words = history.map(definitions => copy (definitions.get(name)?.words else "undefined"))
    whole = history.map(definitions => copy (definitions.get(name)?.whole else "undefined"))
    "{name}: {(if varies(words) { words } else { whole }).join(" -> ")}"
  })
}

fn other_changes(versions: [Content?]) -> List<Text> {
  if versions.any(version => version is none) {
    return [versions.map(version => if version is none { "missing" } else { "there" }).join(" -> ")]
  }

  first_changed_line(versions.filter_map(version => version?.bytes.value.utf8_lossy()))
}

fn first_changed_line(texts: [Text]) -> List<Text> {
  files = texts.map(text => text.lines())
  for at in 0..(files.map(lines => lines.size).max() else 0) {
    values = files.map(lines => lines.get(at) else "(the end)")
    if varies(values) { return ["line {at + 1}: {values.join(" -> ")}"] }
  }

  []
}
