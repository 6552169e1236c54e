// Where a file's name leads. A place is an absolute path with no links, dots or repeated slashes in
// its folders, so every spelling of a name has the same one.
import file_details
import io
import system

const max_links = 40  // Linux gives up on a path after this many.

// The build file can run any command, so it's also trusted to name any file.
pub fn path(name: Str) -> Path { system.any_path(name) }

pub fn folder_of(name: Str) -> Str {
  (folder, some(_)) = name.cut_last('/') else return "."
  if folder.is_empty() { "/" } else { folder }
}

fn join(folder: Str, name: Str) -> Text { "{folder.trim_suffix("/")}/{name}" }

// Returns the place of each link that `name` leads through, and last the place where it ends, which
// needn't exist yet.
pub fn route(root: Str, name: Str) -> List<Text> {
  var links = List<Text>()
  var place: Text = if name.starts_with("/") { "/" } else { root }
  var rest: Text = name
  while not rest.is_empty() and links.size <= max_links {
    (part, after) = rest.cut('/')
    var remaining: Text = after else ""
    if part == ".." {
      place = folder_of(place)
    } else if part is not "" | "." {
      next = join(place, part)
      if link_target(next) is some(target) {
        links.push(next)
        if target.starts_with("/") { place = "/" }
        remaining = "{target}/{remaining}"
      } else {
        place = next
      }
    }

    rest = remaining
  }

  links + [place]
}

// An output may itself be a link, so its own name isn't followed.
pub fn of_output(root: Str, name: Str) -> Text {
  folder = route(root, folder_of(name)).last() else panic("a route has an end")
  join(folder, name.cut_last('/').1 else name)
}

// If a place can't be looked at, nor can the file be read, and that failure is the one reported.
fn link_target(place: Str) -> Text? {
  target = file_details.link_target(path(place)) catch _ { return none }
  system.decode_file_name(target)
}

// Whether what's at the place may have changed since `time`. If nothing is there, only a folder
// above it can show that nothing was removed.
pub fn may_have_changed(place: Str, time: system.FileTime) -> Bool {
  var nearest = place
  loop {
    found = file_details.metadata(path(nearest), follow: false) catch _ { return true }
    if found is some(entry) { return entry.changed >= time }
    nearest = folder_of(nearest)
  }
}
