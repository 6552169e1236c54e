// Where a file's name leads. A place is an absolute path with no links, dots or repeated slashes in
// its folders, so every spelling of a name has the same one.
import file_details
import io
import system

const max_links = 40  // Linux gives up on a path after this many.

// The build file can run any command, so it's also trusted to name any file.
pub fn path(name: Str) -> Path { system.any_path(name) }

pub fn folder_of(name: Str) -> Str {
  (folder, some(_)) = name.cut_last('/') else return "."
  if folder.is_empty() { "/" } else { folder }
}

fn join(folder: Str, name: Str) -> Text { "{folder.trim_suffix("/")}/{name}" }

// Spells an absolute name from the project's folder, if that's how it begins.
pub fn relative(root: Str, name: Str) -> Text? {
  var rest = try name.strip_prefix(join(root, ""))
  while rest.starts_with("/") { rest = rest[1..] }
  rest
}

pub fn shorten(root: Str, place: Str) -> Text { relative(root, place) else place }

// Returns the file's absolute name as each link on the way is met, and last the place where it
// ends, which needn't exist yet. If out is a link, out/a is still on the route wherever that leads.
pub fn route(root: Str, name: Str) -> List<Text> {
  var names = List<Text>()
  var place: Text = if name.starts_with("/") { "/" } else { root }
  var rest: Text = name
  while not rest.is_empty() and names.size <= max_links {
    (part, after) = rest.cut('/')
    var remaining: Text = after else ""
    if part == ".." {
      place = folder_of(place)
    } else if part is not "" | "." {
      next = join(place, part)
      if link_target(next) is some(target) {
        below = remaining.split('/').filter(word => word is not "" | ".")
        names.push(if below.is_empty() { next } else { join(next, below.join("/")) })
        if target.starts_with("/") { place = "/" }
        remaining = "{target}/{remaining}"
      } else {
        place = next
      }
    }

    rest = remaining
  }

  names + [place]
}

// The route to an output. It may itself be a link, so its own name isn't followed.
pub fn of_output(root: Str, name: Str) -> List<Text> {
  route(root, folder_of(name)).map(folder => join(folder, name.cut_last('/').1 else name))
}

// The place where an output is.
pub fn end_of_output(root: Str, name: Str) -> Text {
  of_output(root, name).last() else panic("a route has an end")
}

// Where a folder's name ends. Returns none if no folder could have that name, or its links loop.
pub fn of_folder(root: Str, name: Str) -> Text? {
  if name.is_empty() or name.has(0) { return none }
  names = route(root, name)
  if names.size - 1 > max_links { none } else { names.last() }
}

// The nearest folder that exists above the place.
pub fn nearest_folder(place: Str) -> Str {
  var folder = folder_of(place)
  while file_details.metadata(path(folder), follow: false)?.kind is not some(:folder) {
    folder = folder_of(folder)
  }

  folder
}

// If a place can't be looked at, nor can the file be read, and that failure is the one reported.
fn link_target(place: Str) -> Text? {
  target = file_details.link_target(path(place)) catch _ { return none }
  system.decode_file_name(target)
}

// Whether what's at the absolute `name` has been changed or replaced since `time`, as far as times
// show. If nothing is there, only the nearest folder above it can show that nothing was removed.
pub fn may_have_changed(name: Str, time: system.FileTime) -> Bool {
  require name.starts_with("/")

  var at = name, is_nearest = true
  loop {
    found = file_details.metadata(path(at), follow: false) catch _ { return true }
    if found is some(entry) {
      // A file that comes or goes sets both of a folder's times. Renaming the folder sets just one.
      is_refilled = entry.kind is :folder and entry.modified >= time

      // /dev/null stays empty whatever its times say, and no other device is read.
      is_changed = entry.changed >= time and entry.kind is not :char_device
      if is_changed and (is_nearest or not is_refilled) { return true }
      is_nearest = false
    }

    if at == "/" { return false }
    at = folder_of(at)
  }
}
