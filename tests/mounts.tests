import ./helpers { build, over, trace_of }

test "a mount hides a folder's entries, and an unmount reveals them" {
  var space = build(["/a/", "/a/x = a", "/m/", "/m/x = m", "/m/only = m", "/a over /m"])
  expect space.list("/m") == ["x"] and space.get("/m/x") == "a"
  found = space.resolve("/m/x")
  expect found.path == "/m/x" and found.stored_path == "/a/x"

  space.create_value("/m/new", "a")
  space.unmount("/m")
  expect space.list("/m") == ["only", "x"] and space.get("/m/x") == "m"
  expect space.list("/a") == ["new", "x"]
  expect space.unmount("/m") fails :not_mounted("/m")
}

test "mounts stack, and come off one at a time" {
  var space = build(["/a/", "/b/", "/m/", "/a over /m", "/b over /m", "/a over /m"])
  expect space.mounts().map(mount => mount.source) == ["/a", "/b", "/a"]
  for shown in ["/a", "/b", "/a"] {
    expect space.resolve("/m").stored_path == shown
    expect space.remove("/a") fails :in_use(over("/a", "/m"))
    space.unmount("/m")
  }

  expect space.resolve("/m").stored_path == "/m" and space.remove("/a") == :folder
}

test "a parent step goes back across the mount, and the trace shows the crossing" {
  space = build(["/a/", "/a/up -> ../x", "/b/", "/b/m/", "/b/x = 1", "/a over /b/m"])
  expect trace_of(space.resolve("/b/m/up").steps) == [
    "start at /",
    "down to /b",
    "down to /b/m",
    "cross /b/m, which shows /a",
    "follow /b/m/up -> ../x",
    "up to /b",
    "down to /b/x",
  ]
}

test "one link that's seen at two paths isn't a loop" {
  space =
    build(["/a/", "/a/up -> ../x", "/x -> b/m/up", "/b/", "/b/m/", "/b/x = 1", "/a over /b/m"])
  expect space.get("/a/up") == "1"
}

test "a mount keeps showing its source after that's covered, and shares the mounts inside it" {
  var space = build(["/a/", "/a/sub/", "/b/", "/m/", "/a over /m", "/b over /m/sub"])
  expect space.resolve("/a/sub").stored_path == "/b"
  space.mount("/b", "/a")
  expect space.list("/a") == [] and space.list("/m") == ["sub"]
}

test "a covered entry can be changed through another mount, and an unmount reveals that" {
  var space = build(["/a/", "/m/", "/m/x = 1", "/m/y = 1", "/view/", "/m over /view", "/a over /m"])
  space.replace("/view/x", "2")
  space.remove("/view/y")
  if each(true, false) { space.unmount("/m") } else { space.undo_mount(over("/a", "/m")) }

  expect space.list("/m") == ["x"] and space.get("/m/x") == "2"
}

test "a folder can be mounted over its parent, the root or itself" {
  var space = build(["/a/", "/a/b/", "/a/b/x = 1"])
  point = each("/a", "/", "/a/b")
  space.mount("/a/b", point)
  expect space.get("{point}/x") == "1"
  space.unmount(point)
  expect space.get("/a/b/x") == "1" and space.mounts() == []
}

test "mount returns a path that unmounts, even if it hides the link that was used" {
  var space = build(["/a/", "/m/", "/m/me -> ."])
  point = space.mount("/a", "/m/me")
  expect point == "/m" and space.unmount("/m/me") fails :missing("/m/me")
  space.unmount(point)
}

test "only folders are mounted" {
  var space = build(["/a/", "/x = 1"])
  expect space.mount("/x", "/a") fails :not_a_folder("/x")
  expect space.mount("/a", "/x") fails :not_a_folder("/x")
  expect space.mount("/a", "/y") fails :missing("/y")
}

test "a mount can't put a folder inside itself" {
  var space = build(["/a/", "/a/m/", "/b/", "/b/m/"])
  expect space.mount("/a", "/a/m") fails :inside_itself("/a")
  expect space.mount("/", "/a") fails :inside_itself("/")
  space.mount("/a", "/b/m")
  expect space.mount("/b", "/a/m") fails :inside_itself("/b")
}

test "a move can't put a folder inside itself by way of a mount, even a covered one" {
  var space = build(["/a/", "/a/m/", "/b/", "/c/", "/b over /a/m"])
  expect space.move("/a", "/a/m/new") fails :inside_itself("/a")
  expect space.move("/b", "/a/m/new") fails :inside_itself("/b")
  if each(true, false) { space.mount("/c", "/a/m") }
  expect space.move("/a", "/b/new") fails :inside_itself("/a")
  expect space.move("/a/m", "/b/new") fails :inside_itself("/a/m")
}

test "a mount follows its folders when they move" {
  var space = build(["/a/", "/a/x = a", "/m/", "/m/x = m", "/a over /m"])
  space.move("/a", "/b")
  space.move("/m", "/n")
  expect space.get("/n/x") == "a" and space.mounts() == [over("/b", "/n")]
  space.unmount("/n")
  expect space.get("/n/x") == "m"
}

test "nothing that a mount needs can be removed" {
  var space = build(["/a/", "/a/s/", "/a/x = 1", "/b/", "/b/m/", "/a/s over /b/m"])
  expect space.remove_all(each("/a", "/a/s", "/b", "/b/m")) fails :in_use(over("/a/s", "/b/m"))

  expect space.list("/a") == ["s", "x"] and space.list("/b") == ["m"]
}

// In general a listed point is for `undo_mount`, since `unmount` may find another mount at that
// path. It works here because every mount is undone, in the list's order. A folder's path sorts
// before those inside it, so nothing is still mounted on the way to a point when its turn comes.
test "unmounting in the order of the list undoes every mount, hidden or not" {
  var space = build(["/a/", "/a/m/", "/b/", "/b/m/", "/c/", "/c over /a/m", "/c over /b/m"])
  space.mount("/b", each("/a", "/"))
  for mount in space.mounts() { space.unmount(mount.point) }
  expect space.mounts() == []
}
