import server/scenarios { run_command }
import ./support/fake_tex

// A program that runs one pass of LaTeX in work/, and prints what came of it.
fn one_pass() -> u8 {
  runner = Runner { job: "thesis", latex: "pdflatex", shell: none, logs: "." }
  var workspace = Workspace.new("work")
  {
    output = runner.collect(
      :latex,
      runner.run(:latex, "work"),
      edit workspace,
      Map(),
    ) catch ToolFailure(failure) {
      Console.print(runner.explain(failure).join("\n"))
      return 1
    }

    Console.print(
      "{output.product?.bytes.value.utf8_lossy() else "no pages"}: {output.recording.inputs.keys()}"
    )
  } catch e {
    panic("{e}")
  }

  0
}

fn with_document(document: Str, scene: fn()) {
  files: List<(Str, [u8])> = [("work/thesis.tex", document)]
  scenarios.run(one_pass, autostart: false, files: files, other_programs: fake_tex.run_tool, scene)
}

test "a pass gives its document and what it read" with scenarios {
  with_document("Circles", () => {
    expect run_command("").stdout == "Circles: [\"thesis.tex\"]\n"
  })
}

test "a pass that fails gives what it printed, and not the document that it left" with scenarios {
  with_document(`\error`, () => {
    expect run_command("").stdout == """
      pdflatex failed with exit code 1. All that it printed is in ./latex.log.
        ! Undefined control sequence.

      """
  })
}

test "a pass may make no pages" with scenarios {
  with_document("", () => { expect run_command("").stdout.starts_with("no pages") })
}

test "a program that's missing is named" with scenarios {
  with_document("Circles", () => {
    Exec.only_scripts = true
    expect run_command("").stdout == "pdflatex can't be started: no such file or folder.\n"
  })
}
