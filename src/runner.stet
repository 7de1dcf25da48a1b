// Runs one tool in the work folder, and judges what it left.
import exec
import io
import system
import ./build { Output }
import ./contents { Content, Version, is_outside }
import ./planner { Step }
import ./steps
import ./tex_files { Recording }
import ./tools { Tool }
import ./workspace { Workspace }

pub data Runner {
  job: Text,
  latex: Setting,   // the program
  shell: Setting?,  // the program for her steps, if she allows them
  logs: Path,       // the folder for what each tool prints
}

pub data ToolFailure { tool: Tool, status: exec.ExitStatus }
pub data StepFailure { step: Step, status: exec.ExitStatus, missing: List<Text> = [] }

// These differ from pass to pass, and no pass reads them.
const byproducts: List<Text> = [
  "pdf", "log", "fls", "xdv", "synctex", "synctex.gz", "synctex(busy)", "synctex.gz(busy)",
]

const lines_to_show = 12
const bytes_to_show = 4096

pub fn Runner.program(self, tool: Tool) -> Setting {
  match tool {
    :latex => @latex
    :bibtex => "bibtex"
    :biber => "biber"
    :makeindex => "makeindex"
  }
}

fn Runner.log(self, tool: Tool) -> Path { "{@logs}/{tool.name}.log" }
fn Runner.step_log(self) -> Path { "{@logs}/step.log" }

// Returns once the tool and all that it started have ended. Canceling the task stops them.
pub fn Runner.run(self, tool: Tool, work: Path) -> exec.ExitStatus {
  run_logged(exec.any_program(@program(tool), tool.arguments(@job)), work, @log(tool))
}

// The same for a step. The argument after the command is the shell's $0.
pub fn Runner.run_step(self, step: Step, work: Path) -> exec.ExitStatus {
  shell = @shell else panic("steps are refused without a shell")
  var arguments: List<Text> = ["-c", step.command]
  if step.stem is some(stem) { arguments += ["sh", stem] }
  run_logged(exec.any_program(shell, arguments), work, @step_log())
}

fn run_logged(command: Command, work: Path, log: Path) -> exec.ExitStatus {
  options = exec.Start {
    folder: work.any_links(),
    output: :file(log, :truncate),
    error: :same_as_output,
    group: :tree(0s),
    // TeX otherwise breaks its messages at 79 columns, even in the middle of a file's name.
    settings: [exec.EnvVar { name: "max_print_line", value: "10000" }],
  }

  (exec.run(command, options) catch e { e.result }).status
}

// The files that LaTeX has opened so far, or none if it hasn't said.
pub fn Runner.recording(self, work: Path, sources: Version) -> Recording? {
  fls = io.read("{work}/{@job}.fls") catch io.Error { reason: :missing, .. } { return none }
  tex_files.parse_recording(fls, sources)
}

// The files that a program started by LaTeX has written so far. The recording leaves those out.
pub fn Runner.program_writes(self, edit workspace: Workspace) -> Set<Text> {
  var written = Set.of(workspace.names_written())
  var recording = @recording(workspace.folder, Map()) else return Set()

  // A file that LaTeX read may have been written and then cleared away.
  written.add_all(recording.inputs.filter(name => not (is_outside(name) or workspace.has(name))))
  for extension in byproducts { recording.outputs.add("{@job}.{extension}") }
  written.difference(recording.outputs)
}

// Reads what a pass made, and fails with a ToolFailure unless it succeeded. Whatever it wrote over
// `step_outputs` is left out.
pub fn Runner.collect(
  self,
  tool: Tool,
  status: exec.ExitStatus,
  edit workspace: Workspace,
  sources: Version,
  step_outputs: Set<Text> = Set(),
) -> Output {
  claim if succeeds { status is :exited(0) }
  claim if succeeds {
    every name, _ in result.helpers { not step_outputs.has(name) }
  }

  if status is not :exited(0) { fail ToolFailure { tool, status } }
  var helpers = workspace.generated_files(sources, step_outputs)
  product = copy helpers.get(tool.product(@job))

  // A document that's only a bibliography has no pages until its second pass.
  if product is none and tool is not :latex { fail ToolFailure { tool, status } }
  for extension in byproducts { helpers.swap_remove("{@job}.{extension}") }

  if tool is not :latex { return Output { product, helpers, recording: Recording {} } }
  var recording = @recording(workspace.folder, sources) else fail ToolFailure { tool, status }
  program_writes = @program_writes(edit workspace)
  recording.outputs.add_all(program_writes)
  Output { product, helpers, recording, program_writes }
}

// Reads a step's outputs, and fails with a StepFailure unless it succeeded.
pub fn collect_step(
  step: Step,
  status: exec.ExitStatus,
  workspace: Workspace,
) -> Map<Text, Content> {
  claim if succeeds {
    status is :exited(0) and every name: Text { result.has(name) == step.outputs.has(name) }
  }

  if status is not :exited(0) { fail StepFailure { step, status } }
  var left = Map<Text, Content>()
  for name in step.outputs {
    if workspace.read(name) is some(content) { left[name] = content }
  }

  missing = step.outputs.filter(name => not left.has(name))
  if not missing.is_empty() { fail StepFailure { step, status, missing } }
  left
}

pub fn Runner.explain(self, failure: ToolFailure) -> List<Text> {
  ToolFailure { tool, status } = failure
  missing = if tool is :latex { "{@job}.pdf, or no {@job}.fls" } else { tool.product(@job) }
  explain_status("{@program(tool)}", status, missing, @log(tool))
}

pub fn Runner.explain_step(self, failure: StepFailure) -> List<Text> {
  StepFailure { step, status, missing } = failure
  program = "The step for {step.outputs[0]}, on line {step.line} of {steps.file_name(@job)},"
  explain_status(program, status, missing.join(" or "), @step_log())
}

// Says what went wrong, followed by the end of what the program printed.
fn explain_status(
  program: Str,
  status: exec.ExitStatus,
  missing: Str,
  log_path: Path,
) -> List<Text> {
  headline = match status {
    :exited(0) => "{program} made no {missing}"
    :exited(code) => "{program} failed with exit code {code}"
    :killed(signal) => "{program} was killed by signal {signal}"
    :needs_terminal => "{program} tried to use the terminal"
    :timed_out | :too_large | :canceled => "{program} was stopped"
    :not_runnable => return ["{program} can't be started: it isn't a program."]
    :failed(reason) => return ["{program} can't be started: {reason}."]
  }

  log = io.open(log_path)
  printed = log.reader(at: max(log.size() - bytes_to_show, 0)).read_all().utf8_lossy()
  var lines: List<Text> = ["{headline}. All that it printed is in {log_path.display()}."]
  for line in printed.lines().filter(line => not line.is_blank()).last_items(lines_to_show) {
    lines.push("  {line}")
  }

  lines
}
