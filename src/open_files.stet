// Whether the builder can open enough files to run more commands. It finds out by trying, since its
// limit doesn't show the files that it inherited, or those that other programs have open.
import io

// The builder holds a running command's output, and three files that keep track of its processes.
const per_command = 4

// These are left for any one thing that the builder does, of which a start takes the most.
const spare = 12

// What's known holds until a command starts or ends, so make a new one then.
pub type OpenFiles { known_free: Int = 0 }

pub fn OpenFiles.new() -> OpenFiles { OpenFiles {} }

// Whether the builder could still do its own work after starting this many commands.
pub fn OpenFiles.have_room_for(edit self, commands: Size) -> Bool {
  needed = spare + per_command * commands

  // Looking ahead saves trying again for each command.
  if @known_free < needed { @known_free = count_free(2 * needed) }
  @known_free >= needed
}

fn count_free(at_most: Int) -> Int {
  var held = List<io.File>()
  while held.size < at_most {
    file = io.open("/dev/null") catch e {
      return if e.reason is :too_many { held.size } else { at_most }
    }

    held.push(file)
  }

  at_most
}
