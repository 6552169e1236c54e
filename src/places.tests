import system { FakeDisk }

with Fs, Disk, FileInfo, FileControl = FakeDisk.new()

test "every spelling of a file that's yet to be made leads to one place" {
  name = each("gen/a.h", "./gen//a.h", "src/../gen/a.h", "/here/gen/a.h", "../../here/gen/a.h")
  expect route("/here", name) == ["/here/gen/a.h"]
}

test "a route has a name for each link on the way, and .. applies to where a link leads" {
  io.make_folders("out/gen")
  file_details.make_symlink("out/gen", "include")
  file_details.make_symlink("/here/include/a.h", "a.h")
  expect route("/here", "a.h") == ["/here/a.h", "/here/include/a.h", "/here/out/gen/a.h"]
  expect route("/here", "include/../b") == ["/here/include/../b", "/here/out/b"]
  expect of_output("/here", "include/a.h") == ["/here/include/a.h", "/here/out/gen/a.h"]
  expect of_output("/here", "a.h") == ["/here/a.h"]
}

test "a loop of links comes to an end" {
  file_details.make_symlink("loop", "loop")
  expect route("/here", "loop").has("/here/loop")
}

test "a file that can't be looked at may have changed" {
  io.make_folders("locked")
  io.save("locked/a", "")
  later = system.FileTime { seconds: 1 << 40, subsecond_nanos: 0 }
  expect not may_have_changed("/here/locked/a", later)
  file_details.chmod("locked", 0)
  expect may_have_changed("/here/locked/a", later)
}
