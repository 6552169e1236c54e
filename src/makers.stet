// Which step makes each file.
import ./places
import ./plan { Step }

pub type BadOutput =
  | shared(file: Text, first: Text, second: Text)
  | reserved(file: Text, step: Text)

pub BadOutput is Shown {
  fn text(self) -> LogLine {
    match self {
      :shared(file, first, second) => "both {first} and {second} make {file}"
      :reserved(file, step) => "{step} can't make {file}, which the builder itself uses"
    }
  }
}

fn is_within(place: Str, top: Str) -> Bool { place == top or place.starts_with("{top}/") }

// Returns the step that makes each output, by every name on its route. No output may be at, above
// or below a reserved place.
pub fn by_place(root: Str, steps: [Step], reserved: [Text]) -> Map<Text, Size> {
  var makers = Map<Text, Size>()
  for id, step in steps {
    for file in step.outputs {
      for place in places.of_output(root, file) {
        if reserved.any(top => is_within(place, top) or is_within(top, place)) {
          fail BadOutput.reserved(file, step.name)
        }

        first = makers.get_or_insert(place, id)
        if first != id { fail BadOutput.shared(file, steps[first].name, step.name) }
      }
    }
  }

  makers
}

// The steps that make the places on a route, in its order.
pub fn on_route(makers: Map<Text, Size>, route: [Text]) -> List<Size> {
  route.filter_map(place => makers.get(place))
}

// Adds where the step's outputs are now, since an earlier step may have linked their folders
// elsewhere.
pub fn follow_outputs(edit makers: Map<Text, Size>, root: Str, id: Size, step: Step) {
  for file in step.outputs {
    for place in places.of_output(root, file) { _ = makers.get_or_insert(place, id) }
  }
}
