// A stand-in for `sh -c`, which knows a few programs, double quotes, $1, > and ;
import io
import system
import tasks

fn lines_of(names: [Text]) -> List<Text> {
  var lines = List<Text>()
  for name in names {
    for line in io.read_text(system.any_path(name)).lines() { lines.push(line) }
  }

  lines
}

fn words_of(command: Str, stem: Str) -> List<Text> {
  var words = List<Str>()
  for at, part in command.split('"').list() {
    if at % 2 == 1 { words.push(part) } else { words.extend(part.words().list()) }
  }

  words.map(word => word.replace("$1", stem))
}

pub fn run() -> u8 {
  arguments: List<Text> = Env.args().map(argument => "{argument}")
  ["-c", script, ..] = arguments else panic("it only takes -c")
  for command in script.split(';') {
    var words = words_of(command, arguments.get(3) else ""), target: Text? = none
    if words[0] == "cp" or words.has(">") { target = words.pop() }
    operands = words[1..].filter(word => word != ">" and word != "-r")
    printed: List<Text> = match words[0] {
      "cat" | "cp" => lines_of(operands)
      "cat-if-there" => lines_of(operands.filter(name => io.exists(system.any_path(name))))
      "sort" if words.has("-r") => lines_of(operands).sorted().reversed()
      "sort" => lines_of(operands).sorted()
      "echo" => operands
      "date" => ["{Clock.now()}"]
      "true" => []
      "sleep" => {
        _ = tasks.sleep(Duration.from_seconds(operands[0].to_int() else panic("it's a number")))
        []
      }
      "exit" => return u8(operands[0].to_int() else panic("it's a number"))
      else => panic("there's no such program")
    }

    if target is some(name) {
      io.save(system.any_path(name), printed.join("\n"), durable: false)
    } else {
      for line in printed { Console.print(line) }
    }
  }

  0
}
