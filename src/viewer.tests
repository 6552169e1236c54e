import sim
import system { FakeDisk }

with Fs, Disk, FileInfo, FileControl = FakeDisk.new()

test "a file has a digest, and one that's missing isn't confused with one that can't be read" {
  io.save("a", "abc")
  io.make_folders("folder")
  var viewer = Viewer.new("clock")
  expect viewer.look("a").content
    == :bytes("ba7816bf8f01cfea414140de5dae2223b00361a396177a9cb410ff61f20015ad")
  expect viewer.look("b").content == :absent
  expect viewer.look("a/b").content == :absent
  expect viewer.look("folder").content is :unreadable(_)
}

test "an edit that keeps the file's size and time is seen" {
  io.save("a", "abc")
  var viewer = Viewer.new("clock")
  _ = viewer.next_tick()
  before = viewer.look("a")
  time = before.version?.modified else panic("the file exists")

  io.open_to_write("a").write_at(0, "x")
  file_details.set_times("a", time, time)
  viewer.refresh()
  after = viewer.look("a")
  expect after.version == before.version and after.content != before.content
}

test "a second edit in one tick of the disk's clock is seen" {
  sim.set_max_delay(0ms)  // The clock mustn't move between the edits.
  var viewer = Viewer.new("clock")
  _ = viewer.next_tick()
  io.save("a", "abc")
  file = io.open_to_write("a")
  stamp = stamp_of(file)
  before = viewer.look("a")

  file.write_at(0, "x")
  expect stamp_of(file) == stamp
  viewer.refresh()
  expect viewer.look("a").content != before.content
}

test "a file that's edited while it's hashed has no digest" {
  io.save("a", "abc")
  (look, _) = tasks.all(
    () => {
      var viewer = Viewer.new("clock")
      viewer.look("a")
    },
    () => io.open_to_write("a").add("def"),
  )
  expect look.content == :unsteady
}

test "a name's route is found again after a refresh" {
  var viewer = Viewer.new("clock")
  expect viewer.route("a") == ["/here/a"]
  file_details.make_symlink("b", "a")
  viewer.refresh()
  expect viewer.route("a") == ["/here/a", "/here/b"]
}

test "a tick comes between earlier changes and later ones" {
  var viewer = Viewer.new("clock")
  io.save("earlier", "")
  tick = viewer.next_tick()
  io.save("later", "")
  expect stamp_of(io.open("earlier")).1 < tick <= stamp_of(io.open("later")).1
}
