// Looks at the project's files, without reading one more often than it has to. Nothing is
// remembered from one build to the next, so an edit between builds can't hide behind its times.
import codec
import file_details
import io
import sha256 { Sha256 }
import system { FileTime }
import tasks
import ./freshness { Content, Contents }
import ./places
import ./plan { OutputName }

const max_tick_ms = 5000  // The slowest disks tick every 2 s.

// Writing to a file or replacing it changes its Version. A chmod or a new hard link doesn't.
pub data Version { device: Int, inode: Int, size: Int, modified: FileTime }

pub data Look { content: Content, version: Version? = none, is_null_device: Bool = false }

// /dev/null is an empty file to read, but a step that leaves a link to it has made nothing.
pub fn Look.as_output(self) -> Content {
  claim if @is_null_device { result is :unreadable(_) } else { result == @content }

  if @is_null_device { :unreadable("{system.FsError.not_file}") } else { @content }
}

pub type Viewer {
  pub readonly root: Text,
  clock_file: Path,
  disk_time: FileTime? = none,  // The disk's clock is known to have reached this time.
  // The key has the time of the file's last change of any kind, which no program can put back.
  digests: Map<(Version, FileTime), Text> = Map(),
  pub readonly looks: Map<Text, Look> = Map(),
  pub readonly routes: Map<Text, List<Text>> = Map(),
}

pub fn Viewer.new(clock_file: Path) -> Viewer { Viewer { root: io.real_path("."), clock_file } }

// Until this is called, a name gets the same look and the same route as it did the last time.
pub fn Viewer.refresh(edit self) {
  @looks = Map()
  @routes = Map()
}

pub spec fn Viewer.remembers(self, earlier: Viewer) -> Bool {
  (every name, look in earlier.looks { @looks.get(name) == look })
    and (every name, route in earlier.routes { @routes.get(name) == route })
}

pub fn Viewer.route(edit self, name: Str) -> List<Text> {
  claim @routes.get(name) == result and @remembers(old self)

  if not @routes.has(name) { @routes[name] = places.route(@root, name) }
  @routes[name]
}

// Whether that's what the file held when it was looked at, since the last refresh.
pub spec fn Viewer.has_seen(self, name: Str, content: Content) -> Bool {
  @looks.get(name) is some(look) and look.content == content
}

pub spec fn Viewer.has_seen_output(self, name: Str, content: Content) -> Bool {
  @looks.get(name) is some(look) and look.as_output() == content
}

// Fails only if the task is canceled.
pub fn Viewer.look(edit self, name: Str) -> Look {
  claim if succeeds { @looks.get(name) == result }
  claim @remembers(old self)

  if @looks.get(name) is some(known) { return known }
  look = @read(places.path(name)) catch e {
    match e.reason {
      :canceled => fail e
      :missing | :not_folder => Look { content: :absent }
      :changed | :busy => Look { content: :unsteady }
      :not_file if @route(name).last() == "/dev/null" => Look {
        content: :bytes(codec.hex(Sha256.new().digest())),
        is_null_device: true,
      }
      else => Look { content: :unreadable("{e.reason}") }
    }
  }

  @looks[name] = look
  look
}

pub fn Viewer.contents(edit self, outputs: [OutputName]) -> Contents {
  claim @remembers(old self)
  claim if succeeds {
    (every name in outputs { result.has(name) })
      and (every name, content in result {
        outputs.any(output => output == name) and @has_seen_output(name, content)
      })
  }

  var contents = Contents()
  for name in outputs { contents[name] = @look(name).as_output() }
  contents
}

fn stamp_of(file: io.File) -> (Version, FileTime) {
  found = file_details.metadata_of(file)
  version = Version {
    device: found.device,
    inode: found.inode,
    size: found.size,
    modified: found.modified,
  }

  (version, found.changed)
}

fn Viewer.read(edit self, path: Path) -> Look {
  file = file_details.open_regular_file(path)
  stamp = stamp_of(file)
  (version, changed) = stamp
  if @digests.get(stamp) is some(known) { return Look { content: :bytes(known), version } }

  var hash = Sha256.new()
  file.read_with(chunk => {
    if not tasks.yield_now() { fail file.error(:canceled) }
    hash.add(chunk)
  })

  if stamp_of(file).0 != version { fail file.error(:changed) }
  digest = codec.hex(hash.digest())

  // A file from the clock's current tick could change again and keep its stamp.
  if @disk_time is some(time) and changed < time { @digests[stamp] = digest }
  Look { content: :bytes(digest), version }
}

// Waits for the disk's clock to tick, and returns its time. Every earlier change to a file has an
// earlier time than that, and no later change has.
pub fn Viewer.next_tick(edit self) -> FileTime {
  file = io.open_to_write(@clock_file, durable: false)
  first = touch(file)
  for _ in 0..max_tick_ms {
    time = touch(file)
    if time != first {
      @disk_time = time
      return time
    }

    if tasks.sleep(1ms) is not :woke { fail file.error(:canceled) }
  }

  fail file.error(:unsupported)
}

fn touch(file: io.File) -> FileTime {
  file.write_at(0, "\n")
  stamp_of(file).1
}
