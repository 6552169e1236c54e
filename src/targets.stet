// Which steps are asked for.
import system
import ./makers
import ./places
import ./plan { BuildFile, Step, Targets }

pub type Request = usual | all | only(Targets)

pub data NoMatch { target: Text }

pub NoMatch is Shown {
  fn text(self) -> LogLine { "no step or output matches {system.unquoted_line(@target)}" }
}

// `by_place` has the step that makes each output, by every name on its route.
pub fn asked_for(
  request: Request,
  file: BuildFile,
  root: Str,
  by_place: Map<Text, Size>,
) -> Set<Size> {
  // A default that fits nothing is refused even when it isn't used.
  usual = file.default.map(targets => resolve(targets, root, file.steps, by_place))
  match request {
    :usual => usual else every_step(file.steps)
    :all => every_step(file.steps)
    :only(targets) => resolve(targets, root, file.steps, by_place)
  }
}

fn every_step(steps: [Step]) -> Set<Size> { Set.of(List.filled_by(steps.size, id => Size(id))) }

fn resolve(targets: [Text], root: Str, steps: [Step], by_place: Map<Text, Size>) -> Set<Size> {
  var by_name = Map<Text, Size>()
  for id, step in steps { by_name[step.name] = id }
  by_folder = makers_by_folder(by_place)

  var found = Set<Size>()
  for target in Set.of(targets) {
    if (by_name.get(target) else file_target(target, root, by_place)) is some(id) {
      found.add(id)
    } else if places.of_folder(root, target) is some(folder)
        and by_folder.get(folder) is some(ids) {
      found.add_all(ids)
    } else {
      fail NoMatch { target }
    }
  }

  found
}

// The step that a target means as a file's name. If that's a link, it means the link's maker.
fn file_target(name: Str, root: Str, by_place: Map<Text, Size>) -> Size? {
  if not plan.is_file_name(name) { return none }
  makers.on_route(by_place, places.route(root, name)).first()
}

// For each folder, the steps that have an output anywhere under it.
fn makers_by_folder(by_place: Map<Text, Size>) -> Map<Text, Set<Size>> {
  var by_folder = Map<Text, Set<Size>>()
  for place, id in by_place {
    var folder: Str = place
    while folder != "/" {
      folder = places.folder_of(folder)
      by_folder.get_or_insert(folder, Set()).add(id)
    }
  }

  by_folder
}
