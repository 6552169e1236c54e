// Runs the steps' commands, and passes what they print to standard error, a line at a time.
import children { Children }
import exec
import io
import net
import tasks
import ./decision { Failure }
import ./plan { Step, Timeout }

// How long a command has to clean up, between SIGTERM and SIGKILL.
pub const grace = 2s

// How long what a command started has to end by itself, once the command has exited.
const linger = 2s

// A longer line is printed in pieces, so that no command can fill the builder's memory.
const max_held_bytes = 64 << 10

// This is long enough for the commands of a build that was killed to be gone.
const lock_wait = 2s

pub data Busy {}

pub Busy is Shown {
  fn text(self) -> LogLine { "another build is running in this folder" }
}

pub type Lock { held: io.Lock, for_commands: net.Conn }

pub fn take_lock(file: Path) -> Lock {
  held = io.lock(file, lock_wait) catch io.Error { reason: :busy, .. } { fail Busy {} }
  match Exec.from_file(held.file, 0) {
    :ok(for_commands) => Lock { held, for_commands }
    :failed(reason) => fail io.error(file, reason)
  }
}

pub data Ending { step: Size, ended: exec.RunResult, limit: Timeout? = none }

type Printer { name: Text, held: List<u8> = [] }

pub type Commands {
  running: Children<Size>,
  lock: net.ConnId?,
  printers: Map<Size, Printer> = Map(),
  limits: Map<Size, Timeout> = Map(),  // for each running command that has one
  endings: List<Ending> = [],          // those that `wait` has yet to return
}

// Each command gets a copy of `lock`. So if the builder is killed, the next one can't begin until
// these commands are gone too.
pub fn Commands.new(lock: read Lock? = none) -> Commands {
  Commands { running: Children<Size>.new(0), lock: lock?.for_commands.id() }
}

pub fn Commands.start(edit self, id: Size, step: Step, take settings: List<exec.EnvVar> = []) {
  // The command gets just its step's limit, and then SIGTERM and 2 s more.
  claim before Children.add(_, _, _, given, stop) {
    given == (if step.timeout is some(seconds) { 1s * seconds } else { forever })
      and stop.signal is :term
      and stop.grace == 2s
  }

  // All that it starts is watched, and gets 2 s after its exit to end.
  claim before exec.start(_, given) { given.group is :tree(time) and time == 2s }

  options = exec.Start {
    settings,
    output: :pipe,
    error: :same_as_output,
    // It only counts as ended once nothing that it started is left to write to its outputs.
    group: :tree(linger),
    extra_fds: if @lock is some(lock) { [lock] } else { [] },
    first_extra_fd: 10,  // Shell scripts use the ones below this.
    input_permit: exec.any_input(),
  }

  started = exec.start(exec.any_shell("/bin/sh", step.command), options)
  time = step.timeout.map(seconds => 1s * seconds) else forever
  if not @running.add(id, started, time, exec.StopOptions { grace }) {
    panic("the schedule never starts a step that's running")
  }

  @printers[id] = Printer { name: step.name }
  if step.timeout is some(limit) { @limits[id] = limit }

  // A long series of starts may outlast a limit, or the time that a helper has to print in.
  @poll()
}

// Waits for at least one command to end, or for the task to be canceled.
pub fn Commands.wait(edit self) -> List<Ending> {
  // A new command takes two more files when it's first tended, and the caller counts what's left.
  if not @endings.is_empty() { @poll() }
  while @endings.is_empty() and not tasks.is_canceled() { @tend() }
  replace(edit @endings, [])
}

// Keeps to the limits during `work`, which has to yield now and then. Otherwise a command could run
// past its limit, or use it up in waiting for its output to be read. Even if it has no limit, the
// helpers that outlive it do.
pub fn Commands.tend_during<E>(edit self, work: fn() fails E) {
  if @running.is_empty() { return work() }

  tasks.cancel_when_with(edit self, work, (edit commands) => {
    while tasks.yield_now() { commands.tend() }
  })
}

fn Commands.poll(edit self) { tasks.limit_waits(0s, () => @tend()) }

// Waits for a command to print or end. Limits are only enforced during this wait.
fn Commands.tend(edit self) {
  @running.wait()
  while @running.next() is some(event) {
    match event {
      :output(step, bytes) | :error(step, bytes) => @printers[step].add(bytes)
      :writable(_) => {}
      :exited(step, ended) => {
        @printers[step].flush()
        @printers.swap_remove(step)
        @endings.push(Ending { step, ended, limit: @limits.swap_remove(step) })
      }
    }
  }
}

pub fn Commands.stop_all(edit self) {
  @running.stop_all()
  for _, edit printer in @printers { printer.flush() }
}

pub fn Ending.failure(self) -> Failure? {
  claim (result is none) == (@ended.status is :exited(0) and @ended.complete)
  claim if result is some(:exited(code)) { @ended.status == :exited(code) }
  claim if result is some(:killed(signal)) { @ended.status == :killed(signal) }
  claim if result is some(:left_processes) { not @ended.complete }
  claim (result is some(:timed_out(_))) == (@ended.status is :timed_out)
  claim if result is some(:timed_out(limit)) { @limit == limit }

  match @ended.status {
    :exited(0) => if @ended.complete { none } else { :left_processes }
    :exited(code) => :exited(code)
    :killed(signal) => :killed(signal)
    :needs_terminal => :not_run("it needs the terminal")
    :not_runnable => :not_run("/bin/sh didn't start")
    :failed(cause) => :not_run("/bin/sh: {cause}")
    :timed_out => :timed_out(@limit else panic("only a command with a limit can time out"))
    :too_large | :canceled => panic("output has no limit, and only stop_all cancels a command")
  }
}

// All of the command's processes ended by themselves, or none began.
pub spec fn Ending.is_natural(self) -> Bool {
  match @ended.status {
    :exited(code) => @ended.complete and (code <= 128 or code > 192)
    :not_runnable => true
    :failed(cause) => cause is not :busy | :canceled | :other
    else => false
  }
}

// Whether some part of the command may have been stopped before it was done.
pub fn Ending.is_interrupted(self) -> Bool {
  claim result == not @is_natural()

  match @ended.status {
    // A shell gives a killed child's signal as 128 and more.
    :exited(code) => code is 129..=192 or not @ended.complete
    :killed(_) | :needs_terminal | :timed_out | :too_large | :canceled => true
    :failed(:busy | :canceled | :other) => true  // It may have started all the same.
    :failed(_) | :not_runnable => false
  }
}

fn Printer.add(edit self, bytes: [u8]) {
  for byte in bytes {
    if byte == '\n' { @print() } else { @held.push(byte) }
  }

  if @held.size >= max_held_bytes { @print() }
}

fn Printer.flush(edit self) {
  if not @held.is_empty() { @print() }
}

fn Printer.print(edit self) {
  io.print_error("{@name} | {@held.utf8_lossy()}")
  @held.clear()
}
