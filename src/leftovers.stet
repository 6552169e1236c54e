// The files that interrupted runs left. The journal knows each by its place, spelled from the
// project's folder, so that it's found under any name and in a copy of the project.
//
// A run's outputs are leftovers from its start, and are released if it ends by itself. Otherwise
// they stay so until a later run does, or `review_leftovers` releases them.
part of builder

// The interrupted step that left what's at this place, unless the step `id` now makes it.
fn Builder.left_at(self, id: Int, place: Text) -> Text? {
  if @is_own_output(id, place) { return none }
  @journal.leftovers.get(places.shorten(@viewer.root, place))?.step
}

// The interrupted step that left this input of the step `id`, or a link on the way to it.
fn Builder.left_on_route(edit self, id: Size, file: Str) -> Text? {
  claim identical(self, Builder { ..old self, viewer: @viewer }) and @viewer.remembers(old @viewer)
  claim @viewer.routes.get(file) is some(route) and match result {
    some(name) => route.any(place => @left_at(id, place) == name)
    none => route.all(place => @left_at(id, place) is none)
  }

  for place in @viewer.route(file) {
    if @left_at(id, place) is some(name) { return name }
  }

  none
}

// The journal's names for an output: its place, and any older name that's still a leftover's.
fn Builder.names_of_output(self, output: Str) -> List<Text> {
  route = places.of_output(@viewer.root, output).map(place => places.shorten(@viewer.root, place))
  route.filter(name => name == route.last() or @journal.leftovers.has(name))
}

fn Builder.leftover_output(self, step: Step) -> LeftoverOutput? {
  if @journal.leftovers.is_empty() { return none }

  for file in step.outputs {
    for name in @names_of_output(file) {
      leftover = @journal.leftovers.get(name) else continue
      return LeftoverOutput { file, step: leftover.step }
    }
  }

  none
}

// Brings the journal's leftovers up to date with the disk and the build file, as a build begins.
fn Builder.review_leftovers(edit self) {
  claim before Journal.add(_, entries) { entries.all(entry => entry.step() is none) }

  var entries = List<Entry>()
  for file, leftover in copy @journal.leftovers {
    place = places.end_of_output(@viewer.root, file)
    kept = @review_leftover(place, leftover) else {
      entries.push(:released(file))
      continue
    }

    // Its name changes if a folder above it has been replaced by a link.
    name = places.shorten(@viewer.root, place)
    if name != file {
      entries += [Entry.left(name, kept), :released(file)]
    } else if kept != leftover {
      entries.push(:left(file, kept))
    }
  }

  if not entries.is_empty() { @journal.add(entries) }
}

// Returns what to keep of the leftover, or none if it's released. The first build that finds no
// step making it notes how it stands.
fn Builder.review_leftover(edit self, place: Text, leftover: Leftover) -> Leftover? {
  has_maker = @makers.has(place)
  if has_maker and leftover.noted is none { return leftover }

  now = @standing(place) else return leftover
  if leftover.noted is none { sync_to_disk(place, now) }
  if is_released(leftover, now, has_maker) { return none }
  Leftover { ..leftover, noted: leftover.noted else now }
}

// It is if the user has handled it since it was noted, or if it's missing and no step makes it.
fn is_released(leftover: Leftover, now: Standing, has_maker: Bool) -> Bool {
  (leftover.noted is some(noted) and now.differs_from(noted))
    or (now.is_missing() and not has_maker)
}

// A power cut that undid the run's last writes would look like an edit, and one that undid a
// removal would bring back half a file. A file that can't be synced is noted all the same, or the
// user could never reclaim it.
fn sync_to_disk(place: Str, standing: Standing) {
  if standing.sha256 is not none {
    io.sync(places.path(place)) catch _ {}
  }

  io.sync(places.path(places.nearest_folder(place))) catch _ {}
}

// Returns none if the place can't be looked at. A link isn't followed, since what it leads to may
// be made again without the user's hand.
fn Builder.standing(edit self, place: Str) -> Standing? {
  found = file_details.metadata(places.path(place), follow: false) catch _ { return none }
  var standing = Standing { modified: found?.modified }

  // The files of a step that isn't needed aren't hashed.
  if @makers.get(place) is some(maker) and not @schedule.needed.has(maker) { return standing }
  if found?.kind is some(:file) and @viewer.look(place).content is :bytes(sha256) {
    standing.sha256 = sha256
  }

  standing
}
