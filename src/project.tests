// Helpers that run the real main in a project on a simulated machine.
import file_details
import io
import json
import system
import tasks
import server/scenarios { run_command, write_file }
import ./main
import ./places
import ./plan { Step }

// Plays the scene in an empty folder. Commands are run by `shell`, below.
pub fn in_empty_project(scene: fn()) {
  scenarios.run(main.main, autostart: false, other_programs: _ => shell(), scene)
}

// The same, with a build file that has these steps.
pub fn with_project(steps: [Step], scene: fn()) {
  in_empty_project(() => {
    declare(steps)
    scene()
  })
}

pub fn step(name: Str, command: Str, inputs: Str, outputs: Str) -> Step {
  Step {
    name,
    command,
    inputs: inputs.words().map(word => plan.InputName(word)),
    outputs: outputs.words().map(word => plan.OutputName(word)),
  }
}

pub fn declare(steps: [Step]) {
  write_file("build.json", `{"steps": ` + json.encode(steps) + "}")
}

// Builds, and returns the account's line for each step.
pub fn build(arguments: Str = "-j 4", exit_code: Int = 0) -> List<Text> {
  ended = run_command(arguments)
  expect ended.exit_code == exit_code
  account_lines(ended.stdout)
}

// Builds a step at a time, and returns the whole account as it's printed.
pub fn account_of(arguments: Str = "", exit_code: Int = 0) -> List<Text> {
  ended = run_command("-j 1 {arguments}")
  expect ended.exit_code == exit_code
  ended.stdout.lines().map(line => Text(line))
}

pub fn expect_nothing_to_do() {
  expect build().all(line => line.ends_with(": nothing changed"))
}

// Runs a command by hand, outside any build.
pub fn as_user(command: Str) {
  expect run_command("-c '{command}'", program: "sh").exit_code == 0
}

pub fn account_lines(stdout: Str) -> List<Text> {
  lines = stdout.lines()
  lines[..lines.size - 1].map(line => line.words().list().join(" "))
}

// Stands in for /bin/sh. A command is a list of actions, with semicolons between them.
pub fn shell() -> u8 {
  var text = ""
  for action in expand(Env.args()[1].text()).split(';') {
    act(action.words().list(), edit text) catch e {
      return if e is Killed(_) { 137 } else { 1 }
    }
  }

  0
}

// A command that the user runs by hand has no reports.
fn expand(command: Str) -> Text {
  list = Env.get("REBUILD_READS") else return command
  rules = Env.get("REBUILD_DEPFILE") else return command
  command
    .replace("$READS", list.text())
    .replace("$DEPFILE", rules.text())
    .replace("$REPORTS", places.folder_of(list.text()))
}

data Stopped {}
data Killed {}

fn act(words: [Str], edit text: Text) {
  match words {
    ["say", word] => text += word
    ["read", file] => text += io.read_text(places.path(file))
    ["report", file] => {
      list = Env.get("REBUILD_READS") else panic("the builder sets it")
      io.open_to_write("{list}", durable: false).add("{file}\n")
    }
    // Does what a file says, so that what a step reads next depends on what it has read so far.
    ["obey", file] => {
      act(["report", file], edit text)
      act(["follow", file], edit text)
    }
    ["follow", file] => for action in expand(io.read_text(places.path(file))).split(';') {
      act(action.words().list(), edit text)
    }
    ["quote", ..] => text += words[1..].join(" ") + ";"
    [] | ["#", ..] => {}
    ["depfile", ..] => {
      rules = Env.get("REBUILD_DEPFILE") else panic("the builder sets it")
      io.save("{rules}", words[1..].join(" "))
    }
    ["include", file] => {
      act(["report", file], edit text)
      act(["read", file], edit text)
    }
    ["measure", file] => text += "{io.read(places.path(file)).size}"
    ["write", file] =>
      io.open_to_write(places.path(file), durable: false).add(replace(edit text, ""))
    ["seed", file, word] => if not io.exists(places.path(file)) {
      io.save(places.path(file), word, durable: false)
    }
    ["touch", file] => {
      now = system.FileTime.of(Clock.now())
      file_details.set_times(places.path(file), now, now)
    }
    ["chmod", file] => file_details.chmod(places.path(file), 0o755)
    ["remove", file] => io.remove(places.path(file), durable: false)
    ["remove_tree", top] => io.remove_tree(places.path(top), durable: false)
    ["folder", name] => io.make_folders(places.path(name), durable: false)
    ["pipe", name] => file_details.make_pipe(places.path(name), 0o644)
    ["rename", from, to] => io.rename(places.path(from), places.path(to))
    ["link", target, name] => file_details.make_symlink(places.path(target), places.path(name))
    ["hard_link", file, name] => file_details.make_hard_link(places.path(file), places.path(name))
    ["sleep", seconds] => if tasks.sleep(1s * (seconds.to_int() else panic("not a number")))
        is not :woke {
      fail Stopped {}
    }
    ["sync", file] => for name in [file, places.folder_of(file), "."] { io.sync(places.path(name)) }
    // If the file can't be read, it does the rest and then fails.
    ["read_or", file, ..] => if io.exists(places.path(file)) {
      act(["read", file], edit text)
    } else {
      act(words[2..], edit text)
      fail Stopped {}
    }
    ["fail"] => fail Stopped {}
    ["die"] => fail Killed {}
    else => panic("unknown action")
  }
}
