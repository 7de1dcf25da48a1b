// A write-once file is a helper that's only written when it's missing, such as a converted figure.
// No pass brings one up to date, so it has to be dropped whenever it may be stale. `Build.adapt_to`
// drops them all after an edit, and this module has the rules for the passes of one attempt.
import ./build { Build, Made }
import ./contents { Content, names_changed }
import ./passes { Pass, names_read_by }
import ./planner { Step }
import ./started_programs
import ./tools

pub type WriteOnce {
  // Each of those files, with the position of the pass that last made it.
  made_at: Map<Text, Size> = Map(),

  // The positions of the passes before which some were dropped, to be made again.
  pub readonly remakes: List<Size> = [],

  // How many of the attempt's first runs don't count toward its limit.
  pub readonly first_counted: Size = 0,
}
  claim @first_counted == 0 or @remakes.size == 1

pub fn WriteOnce.new() -> WriteOnce { WriteOnce {} }

// Takes in the build's last pass, which is at this position and began with the helpers `found`.
pub fn WriteOnce.note_pass(edit self, build: Build, found: Map<Text, Content>, at: Size) {
  last = build.typesetting else return
  chapters = tools.chapter_files(build.job, build.helpers)
  for name, _ in build.helpers {
    if not (found.has(name) or chapters.has(name)) {
      @made_at[name] = at
    } else if last.rewritten.has(name) {
      @made_at.swap_remove(name)
    }
  }
}

// A step's outputs take the place of any such files with their names.
pub fn WriteOnce.note_step(edit self, made: Map<Text, Made>) {
  @made_at.retain((name, _) => not made.has(name))
}

// Those of the files that these steps read.
pub fn WriteOnce.inputs_of(self, plan: [Step]) -> List<Text> {
  plan.flat_map(step => step.inputs.filter(name => @made_at.has(name)))
}

// The position of the first pass since any were last dropped to be made again.
pub fn WriteOnce.last_remake(self) -> Size { @remakes.last() else 0 }

// Whether they're about to be made again from the same helpers as in the pass at this position.
pub fn WriteOnce.repeats_remake(self, at: Size, passes: [Pass], build: Build) -> Bool {
  @last_remake() == passes.size
    and @remakes.has(at)
    and not names_changed(passes[at].generated, build.generated()).has_any(names_read_by(passes))
}

// Call this once LaTeX has settled, after `runs` runs of any tool. It drops the stale files from
// the build, which calls for another pass.
pub fn WriteOnce.remake_stale(edit self, edit build: Build, passes: [Pass], runs: Size) {
  proved require passes.size > 0

  claim @remakes.size >= old @remakes.size
  claim @first_counted <= old @first_counted or (old @remakes.size == 0 and @remakes.size == 1)
  claim @first_counted <= max(old @first_counted, runs)
  claim build.job == (old build).job and build.has_pass_of(old build)
  claim every name, helper in build.helpers {
    (old build).helpers.get(name)?.digest == helper.digest
  }

  stale = @find_stale(build.generated(), passes)
  if stale.is_empty() { return }
  build.drop_to_remake(stale)

  // Most theses need this once, so that has a count of its own. If they need it again, they may be
  // changing forever.
  @first_counted = if @remakes.is_empty() { runs } else { 0 }
  @remakes.push(passes.size)
}

// The files that weren't made from the other helpers as they've now settled, and any that were made
// after those, and so perhaps from them.
fn WriteOnce.find_stale(self, settled: Map<Text, Content>, passes: [Pass]) -> Set<Text> {
  // One that stays was made from each other helper that LaTeX read, as the last pass found and left
  // it.
  claim every file, at in @made_at {
    if settled.has(file) and not result.has(file) and at < passes.size {
      every name in names_read_by(passes) {
        @made_at.has(name)
          or passes[passes.size - 1].generated.get(name)?.digest != settled.get(name)?.digest
          or passes[at].generated.get(name)?.digest == settled.get(name)?.digest
      }
    }
  }

  present = @made_at.filter((name, _) => settled.has(name))
  if present.is_empty() { return Set() }

  timed = started_programs.timed_once_settled(settled, passes, is_remade: not @remakes.is_empty())
  makings = Set.of(present.values())
  for at, pass in passes {
    invariant every _, made in present {
      if made < at {
        every name in names_read_by(passes) {
          @made_at.has(name)
            or timed.has(name)
            or passes[made].generated.get(name)?.digest == settled.get(name)?.digest
        }
      }
    }

    is_stale = makings.has(at)
      and names_changed(pass.generated, settled)
        .any(name => not (@made_at.has(name) or timed.has(name)))
    if is_stale {
      return Set.of(present.filter((_, made) => made >= at).keys())
    }
  }

  Set()
}
