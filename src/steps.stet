// The form of the file in which she lists her own steps, such as thesis.steps.
import ./tex_files { plain_name }

pub fn file_name(job: Str) -> Text { "{job}.steps" }

// Paths below her folder, spelled without . or ..
pub type Names = List<Text> where it.size > 0

pub data Line { number: Int, outputs: Names, inputs: Names, command: Text }

// Why no step may run.
pub data Refusal { line: Int, reason: Text }

pub fn parse(text: Str) -> List<Line> {
  var lines = List<Line>()
  for at, line in text.lines() {
    if not (line.is_blank() or line.trim().starts_with("#")) {
      lines.push(parse_line(at + 1, line))
    }
  }

  lines
}

fn parse_line(number: Int, text: Str) -> Line {
  malformed = Refusal { line: number, reason: "it has to be OUTPUTS : INPUTS : COMMAND" }
  (outputs, some(rest)) = text.cut(':') else fail malformed
  (inputs, some(command)) = rest.cut(':') else fail malformed
  if outputs.is_blank() or inputs.is_blank() or command.is_blank() or text.has(0) { fail malformed }

  line = Line {
    number,
    outputs: parse_names(number, outputs),
    inputs: parse_names(number, inputs),
    command: command.trim(),
  }

  if line.inputs[0].count("%") > 1 {
    fail Refusal { line: number, reason: "the first input may only have one %" }
  }

  if line.is_pattern() and not line.outputs.all(name => name.has('%')) {
    fail Refusal { line: number, reason: "every output needs a %, since the first input has one" }
  }

  line
}

fn parse_names(number: Int, list: Str) -> Names {
  list.words().map(path => name_below(number, path))
}

// Spells a path of the line with this number plainly.
pub fn name_below(number: Int, path: Str) -> Text {
  if plain_name(path) is some(name) and not name.is_empty() { return name }
  fail Refusal { line: number, reason: "{path} isn't a relative path below this folder" }
}

pub fn Line.is_pattern(self) -> Bool { @inputs[0].has('%') }

// The text that % stands for if the first input is a pattern that matches this name.
pub fn Line.stem_in(self, name: Str) -> Text? {
  (before, after) = @inputs[0].cut('%')
  stem = try (try name.strip_prefix(before)).strip_suffix(try after)
  if stem.is_empty() or stem.has('/') { none } else { copy stem }
}

// Whether the line gives a step that has this first input.
pub fn Line.matches(self, name: Str) -> Bool { @inputs[0] == name or @stem_in(name) is not none }
