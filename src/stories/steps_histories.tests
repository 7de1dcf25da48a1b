// The real main against a plain model, through any history of a thesis with three steps.
import server/scenarios { start_command, wait }
import ../support/scene { list_steps, pdf, save, save_or_remove, stop, with_thesis, work_in }

with scenarios

type Word = a | b

data Draft {
  angles: Word?,
  style: Word?,
  entry: Word?,        // what LaTeX writes in thesis.glo
  is_reversed: Bool?,  // the plot's command, or none if she has removed its line
  has_typo: Bool,
  restarts: Bool,
}

type Drafts = List<Draft> where it.size <= 4

fn Draft.put_in_folder(self) {
  save_or_remove("angles", @angles?.name)
  save_or_remove("style", @style?.name)

  var thesis = `Text \input{plot} | \inputifthere{thesis.gls}`
  if @entry is some(word) { thesis += " \\write\{thesis.glo={word.name}}" }
  save("thesis.tex", if @has_typo { thesis + ` \error` } else { thesis })

  sort = if @is_reversed == true { "sort -r" } else { "sort" }
  list_steps([
    "thesis.gls : thesis.glo plot : cat thesis.glo plot > thesis.gls; echo POISON > plot",
    if @is_reversed is none { "" } else { "plot : table : {sort} table > plot" },
    "table : angles style : cat-if-there angles style > table",
  ])
}

// A step's run: all that it goes by, and the lines that it makes.
data Run { basis: Text, lines: List<Text> }

fn Draft.runs(self) -> Map<Text, Run> {
  var runs = Map<Text, Run>(), plot: List<Text> = ["Hers"]
  if @angles is some(angle) {
    var table: List<Text> = [angle.name]
    if @style is some(style) { table.push(style.name) }
    runs["table"] = Run { basis: "{table}", lines: table }
    if @is_reversed is some(is_reversed) {
      plot = if is_reversed { table.sorted().reversed() } else { table.sorted() }
      runs["plot"] = Run { basis: "{is_reversed} {table}", lines: plot }
    }
  }

  if @entry is some(entry) {
    runs["thesis.gls"] = Run { basis: "{entry} {plot}", lines: [copy entry.name] + plot }
  }

  runs
}

fn printed(runs: Map<Text, Run>) -> Text {
  plot = runs.get("plot")?.lines.join(" ") else "Hers"
  copy "Text {plot} | {runs.get("thesis.gls")?.lines.join(" ") else ""}".trim()
}

test "the PDF has what the present steps make, and none repeats its last good run" (
  drafts: Drafts,
) {
  set_time_limit(120s)
  with_thesis("Text", () => {
    save("plot", "Hers")
    var watcher = start_command("thesis.tex --shell sh"), shown = "Text"
    var last_good = Map<Text, Run>(), settled = Map<Text, Run>()
    wait(2s)
    for draft in drafts {
      if draft.restarts {
        stop(watcher)
        last_good = copy settled
      }

      earlier = if draft.restarts { "" } else { watcher.stdout() }
      draft.put_in_folder()
      if draft.restarts { watcher = start_command("thesis.tex --shell sh") }
      wait(3s)

      runs = draft.runs()
      for name in work_in(watcher.stdout().trim_prefix(earlier)).words() {
        if name == "pdflatex" { continue }
        run = runs.get(name) else panic("a step ran that doesn't apply")
        expect last_good.get(name) != run
        last_good[name] = run
      }

      if not draft.has_typo {
        shown = printed(runs)
        last_good.retain((name, _) => runs.has(name))
        settled = runs
      }

      expect pdf() == shown
    }
  })
}
