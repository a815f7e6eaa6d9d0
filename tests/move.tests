import ./helpers { build }

test "a folder takes its entries along, and gets a new parent" {
  var space = build(["/a/", "/a/b/", "/a/b/x = 1", "/c/"])
  space.move("/a/b", "/c/d")
  expect space.list("/a") == [] and space.get("/c/d/x") == "1"
  expect space.resolve("/c/d/..").path == "/c"
}

test "an entry can be renamed, even to a name that starts with its own" {
  var space = build(["/a/", "/a/x = 1"])
  space.move("/a", "/ab")
  expect space.list("/") == ["ab"] and space.resolve("/ab/x").path == "/ab/x"
}

test "a folder can't be moved inside itself, however that's spelled" {
  var space = build(["/a/", "/a/b/", "/c/", "/deep -> a/b", "/top -> ."])
  inside = each("/a/new", "/a/b/new", "/deep/new", "/deep/../new", "/c/../a/new")
  expect space.move(each("/a", "/top/a"), inside) fails :inside_itself("/a")
  expect space.list("/a") == ["b"]
}

test "a path may pass through the folder that's moved, if it ends outside" {
  var space = build(["/a/", "/c/"])
  space.move("/a", "/a/../c/a")
  expect space.list("/c") == ["a"]
}

test "a link is moved itself, even into its own target, and keeps what it stores" {
  var space = build(["/a/", "/link -> a"])
  space.move("/link", "/link/link")
  expect space.list("/") == ["a"] and space.inspect("/a/link").entry == :link("a")
  expect space.resolve("/a/link") fails :missing("/a/a")
}

test "a move never overwrites, and needs both ends" {
  var space = build(["/x = 1", "/y = 2", "/a/"])
  taken = each("/x", "/y", "/a")
  expect space.move("/x", taken) fails :already_exists(path) and path == taken
  expect space.move("/z", "/w") fails :missing("/z")
  expect space.move("/x", "/b/x") fails :missing("/b")
  expect space.move("/", "/a/root") fails :no_name("/")
  expect space.get("/x") == "1" and space.get("/y") == "2"
}
