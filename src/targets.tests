import file_details
import io
import system { FakeDisk }
import ./makers
import ./project { step }

with Fs, Disk, FileInfo, FileControl = FakeDisk.new()

fn link(target: Path, name: Path) { file_details.make_symlink(target, name) }

// The names of the steps that the targets mean.
fn meant(targets: [Text]) -> Text {
  steps = [
    step("app", "true", "", "bin/app"),
    step("deep", "true", "", "out/x/y/z"),
    step("both", "true", "", "out/b doc/b"),
    step("near", "true", "", "output/a"),
    step("doc", "true", "", ""),
    step("alias", "true", "", "lib"),
    step("library", "true", "", "lib.1 app"),
  ]

  root = io.real_path(".")
  found = resolve(targets, root, steps, makers.by_place(root, steps, []))
  found.keys().sorted().map(id => Text(steps[id].name)).join(" ")
}

test "a step's name comes before a file's or a folder's" {
  expect meant(["app"]) == "app" and meant(["./app"]) == "library"
  expect meant(["doc"]) == "doc" and meant(["doc/"]) == "both"
}

test "order and repeats don't matter" {
  expect meant(["near", "out", "bin/app", "near", "app", "out/b"]) == "app deep both near"
}

test "a file is found by any name that would do for an input" {
  link("bin", "tools")
  link("tools/app", "shortcut")
  absolute = "{io.real_path(".")}/bin/app"
  name: Text = each("bin/app", "./bin//app", "out/../bin/app", absolute, "tools/app", "shortcut")
  expect meant([name]) == "app"
}

test "an output that's a link means the link's maker" {
  link("lib.1", "lib")
  link("lib", "shortcut")
  expect meant([each("lib", "shortcut")]) == "alias"
}

test "a folder means every step with an output under it, whether or not it exists" {
  link("out", "shortcut")
  if each(false, true) { link("disk", "out") }
  if each(false, true) { io.make_folders("disk/x") }
  name: Text = each("out", "out/", "./out/.", "{io.real_path(".")}/out", "shortcut")
  expect meant([name]) == "deep both"
  expect meant(["out/x"]) == "deep"
}

test "the project's folder, or one above it, means every step that has an output" {
  expect meant([each(".", "..", "/")]) == "app deep both near alias library"
}

test "a target that fits nothing is refused" {
  link("loop", "loop")
  io.make_folders("src")
  target: Text = each("nope", "", "ou", "bin/app/", "bin/app/x", "src", "loop", "loop/", "a\0/..")
  expect meant(["app", target]) fails NoMatch { .. }
}
