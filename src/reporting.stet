// Tells her how a round ended.
part of session

// Shows the document or a report.
fn Session.conclude(edit self, attempt: Attempt, ending: Ending, footprint: Footprint) -> Verdict {
  proved require if ending is :settled { attempt.build.is_settled(attempt.sources) }
  proved require if ending is :settled { attempt.has_settled_steps() }

  job = @settings.job
  passes = attempt.passes.size
  (verdict, report): (Verdict, List<Text>) = match ending {
    :interrupted => panic("an interrupted attempt has nothing to show")
    :settled => {
      display(attempt)
      say(
        if passes == 0 {
          "{job}.pdf is up to date."
        } else {
          "{job}.pdf is ready, after {passes.with_noun("pass", "passes")}."
        }
      )
      return @copy_document(attempt, footprint.inputs)
    }
    :failed(failure) => (:failed, @runner.explain(failure))
    :step_failed(failure) => (:failed, @runner.explain_step(failure))
    :refused(Refusal { line, reason }) =>
      (:refused, ["{steps.file_name(job)} is refused at line {line}: {reason}."])
    :cycle(first) => {
      headline = "{job}.tex will never settle: pass {passes + 1} would repeat pass {first + 1}."
      (:never_settles, [headline] + @describe_flips(attempt, first))
    }
    :out_of_passes => {
      headline = "{job}.tex is still changing after {passes.with_noun("pass", "passes")}."
      (:never_settles, [headline] + @describe_flips(attempt, max(passes - 2, 0)))
    }
  }

  for line in report { say(line) }
  say("{job}.pdf was left as it was.")
  verdict
}

fn Session.describe_flips(self, attempt: Attempt, first: Size) -> List<Text> {
  var hers = Map<Text, Content>()
  for name in attempt.names_overwritten() {
    if @sources.open(name) is some(file) { hers[name] = Content.new(file.read_all()) }
  }

  flips.describe(attempt, first, hers)
}

// What the tools print, and the names of labels, may have any bytes in them.
fn say(line: Str) {
  Console.print(printf.replace_control_chars(line.replace("\t", " ")))
}
