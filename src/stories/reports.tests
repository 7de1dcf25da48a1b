// The real main's reports, against a model of a thesis that knows only its labels and pages.
import server/scenarios
import ../support/scene { run_once, save, with_thesis }

with scenarios

type Label = a | b | c | conic | cubic
type Chapter = conics | cubics

type Command =
  | label(Label)
  | new_page
  | break_if_first(Label)
  | include(Chapter)
  | include_if_first(Label, Chapter)

fn Chapter.commands(self) -> List<Command> {
  match self {
    :conics => [:label(:conic), :new_page]
    :cubics => [:break_if_first(:b), :label(:cubic)]
  }
}

fn text_of(commands: [Command]) -> Text {
  "Text "
    + commands
      .map(command => match command {
        :label(label) => "\\label\{{label.name}}"
        :new_page => "\\newpage"
        :break_if_first(label) => "\\breakiffirst\{{label.name}}"
        :include(chapter) => "\\include\{{chapter.name}}"
        :include_if_first(label, chapter) => "\\includeiffirst\{{label.name}={chapter.name}}"
      })
      .join(" ")
}

fn with_chapters(story: fn()) {
  with_thesis("", () => {
    for chapter in Chapter.all { save("{chapter.name}.tex", text_of(chapter.commands())) }
    story()
  })
}

// What one pass leaves for the next.
data Layout { pages: Map<Label, Int> = Map(), chapters: List<Chapter> = [] }

fn Layout.next(self, thesis: [Command]) -> Layout {
  var layout = Layout {}, page = 1, pending = thesis.reversed()
  while pending.pop() is some(command) {
    match command {
      :label(label) => layout.pages[label] = page
      :new_page => page += 1
      :break_if_first(label) => if @pages.get(label) == 1 { page += 1 }
      :include_if_first(label, chapter) => if @pages.get(label) == 1 {
        pending.push(:include(chapter))
      }
      :include(chapter) => {
        layout.chapters.push(chapter)
        pending.append(chapter.commands().reversed())
      }
    }
  }

  layout
}

fn Layout.value(self, label: Label) -> Text {
  if @pages.get(label) is some(page) { "page {page}" } else { "undefined" }
}

// Saves each draft in turn. The model doesn't look for a cycle: a label keeps flipping if it still
// moves after 30 passes.
fn expect_true_reports(drafts: [List<Command>]) {
  with_chapters(() => {
    var settled = Layout {}
    for draft in drafts {
      var layouts: List<Layout> = [settled]
      for pass in 0..60 { layouts.push(layouts[pass].next(draft)) }
      late = layouts[30..]

      save("thesis.tex", text_of(draft))
      result = run_once()
      if late.all(layout => layout == late[0]) {
        expect result.exit_code == 0
        settled = late[0]
        continue
      }

      expect result.exit_code == 3
      lines = result.stdout.lines()
      headline = lines.first_where(line => line.contains("will never settle")) else ""
      [end, start] = headline.trim_suffix(".").words().filter_map(word => word.to_int()) else {
        panic("no cycle in {result.stdout}")
      }

      flipping =
        Label.all.filter(label => late.any(layout => layout.value(label) != late[0].value(label)))
      expected = flipping.map(label => {
        "    {label.name}: {layouts[start - 1..end].map(layout => layout.value(label)).join(" -> ")}"
      })

      named = lines.filter(line => line.starts_with("    ") and not line.starts_with("    line "))
      expect named.sorted().join("\n") == expected.sorted().join("\n")
    }
  })
}

test "a chapter that's dropped by the edit that starts a flip isn't named" {
  expect_true_reports([
    [:include(:conics), :label(:b)],
    [:break_if_first(:a), :label(:a), :label(:c)],
  ])
}

test "a chapter that an edit drops isn't named when the passes run out" {
  with_chapters(() => {
    save("thesis.tex", `Text \include{conics}`)
    expect run_once().exit_code == 0
    save("thesis.tex", `Text \breakiffirst{a} \label{a}`)
    expect run_once("--max-passes 2").stdout.ends_with("""
      thesis.tex is still changing after 2 passes.
        thesis.aux
          a: undefined -> page 1 -> page 2
      thesis.pdf was left as it was.

      """)
  })
}

test "the labels of a chapter that comes and goes are named, though its file stays the same" {
  expect_true_reports([[:include_if_first(:a, :conics), :label(:a)]])
}

data Draft { starts_with_flip: Bool, commands: List<Command> } where commands.size <= 8
type Drafts = List<Draft> where it.size <= 4

// Leaves out what would define a label twice, which LaTeX warns of.
fn Draft.thesis(self) -> List<Command> {
  flip: List<Command> = if @starts_with_flip { [:break_if_first(:a), :label(:a)] } else { [] }
  var thesis = List<Command>()
  var labels = Set.of([Label.conic, Label.cubic])
  var chapters = Set<Chapter>()
  for command in flip + @commands {
    is_new = match command {
      :label(label) => labels.add(label)
      :include(chapter) | :include_if_first(_, chapter) => chapters.add(chapter)
      :new_page | :break_if_first(_) => true
    }

    if is_new { thesis.push(command) }
  }

  thesis
}

test "a report names all the references that keep flipping, and no others" (drafts: Drafts) {
  set_time_limit(120s)
  expect_true_reports(drafts.map(draft => draft.thesis()))
}
