// Waits for the author to save. The system's events only say when to look, and a scan says what has
// changed, so it doesn't matter how her editor saves or whether events are lost.
import file_watch
import io
import system
import tasks
import ./sources { Filter }

// One save is often several writes and renames, and a checkout is many saves.
const quiet_time = 200ms

// Something else in her folder may never be quiet.
const longest_wait_for_quiet = 2s

const news_interval = 500ms

pub unique type Saves { filter: Filter, watch: file_watch.TreeWatch }

// Call this before the first scan, so that no save can fall between the two.
pub fn Saves.new(filter: Filter) -> Saves {
  Saves {
    filter,
    watch: file_watch.watch_tree_filtered(".", [], (path, _) => is_skipped(filter, path)),
  }
}

fn is_skipped(filter: Filter, path: [u8]) -> Bool {
  not filter.includes(system.decode_file_name(path))
}

// Returns after a save has finished, or if there's none within the limit. `has_news` looks for what
// the system doesn't report, and ends the wait by returning true, however busy her folder is.
pub fn Saves.wait(edit self, limit: Duration, has_news: fn() -> Bool fails io.Error) {
  deadline = Clock.monotonic() + limit
  while not @sees_activity(min(news_interval, deadline - Clock.monotonic())) {
    if Clock.monotonic() >= deadline or has_news() { return }
  }

  @wait_for_quiet(has_news)
}

pub fn Saves.wait_for_quiet(edit self, has_news: fn() -> Bool fails io.Error) {
  var asked = Clock.monotonic()
  deadline = asked + longest_wait_for_quiet
  while Clock.monotonic() < deadline and @sees_activity(quiet_time) {
    if Clock.monotonic() < asked + news_interval { continue }
    if has_news() { return }
    asked = Clock.monotonic()
  }
}

fn Saves.sees_activity(edit self, limit: Duration) -> Bool {
  filter = copy @filter
  changes =
    tasks.limit_waits(limit, () => @watch.next_skipping((path, _) => is_skipped(filter, path)))
  if tasks.is_canceled() { fail io.error(".", :canceled) }
  if (changes else return false).any(change => change.kind is :watch_ended) {
    fail io.error(".", :missing)
  }

  true
}
