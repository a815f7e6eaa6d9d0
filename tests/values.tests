import namespace { Namespace }
import ./helpers { build, trace_of }

test "a new namespace has only its root" {
  space = Namespace<Int>.new()
  expect space.list("/") == []
  expect space.resolve("/").entry == :folder and space.resolve("/").path == "/"
}

test "every spelling of a path gives the same entry and canonical path" {
  space = build(["/a/", "/a/b/", "/a/x = 1"])
  path = each("/a/x", "a/x", "//a///x/", "./a/./x", "/a/b/../x", "/../../a/x")
  expect space.resolve(path).entry == :value("1") and space.resolve(path).path == "/a/x"
  expect space.get(path) == "1"
}

test "the trace shows each step" {
  space = build(["/a/", "/a/b/", "/a/x = 1"])
  expect trace_of(space.resolve("a/b/./../x").steps)
    == ["start at /", "down to /a", "down to /a/b", "up to /a", "down to /a/x"]
}

test "a path that leads nowhere says where it stopped" {
  space = build(["/a/", "/a/x = 1"])
  expect space.resolve("") fails :empty_path
  expect space.resolve("/a/./y/../x") fails :missing("/a/y")
  expect space.resolve(each("/a/x/y", "/a/x/.", "/a/x/..")) fails :not_a_folder("/a/x")
  expect space.explain("/a/y/z") == [:start, :down("/a")]
  expect space.get("/a") fails :not_a_value("/a")
  expect space.list("/a/x") fails :not_a_folder("/a/x")
}

test "names are exact, and are listed in byte order" {
  space = build(["/é = 1", "/b = 2", "/B = 3", "/... = 4", "/ b/"])
  expect space.list("/") == [" b", "...", "B", "b", "é"]
}

test "creating needs a free name in a folder that exists" {
  var space = build(["/a/", "/a/x = 1"])
  expect space.create_value("/a/x", "2") fails :already_exists("/a/x")
  expect space.create_folder("/a/../a") fails :already_exists("/a")
  expect space.create_folder("/b/c") fails :missing("/b")
  expect space.create_folder("/a/x/y") fails :not_a_folder("/a/x")
  path = each("/", "/a/.", "/a/..")
  expect space.create_folder(path) fails :no_name(given) and given == path
  expect space.get("/a/x") == "1" and space.list("/") == ["a"]
}

test "replacing returns the old value, and leaves a copy of the namespace alone" {
  var space = build(["/a/", "/a/x = 1"])
  before = copy space
  expect space.replace("/a/x", "2") == "1"
  expect space.get("/a/x") == "2" and before.get("/a/x") == "1"
  expect space.replace("/a", "3") fails :not_a_value("/a")
  expect space.replace("/a/y", "3") fails :missing("/a/y")
}

unique type Ticket { seat: Int }

test "a value that can't be copied can be stored, moved and taken back" {
  var space = Namespace<Ticket>.new()
  space.create_value("/a", Ticket { seat: 7 })
  space.move("/a", "/b")
  expect space.get("/b").seat == 7
  expect space.remove("/b") is :value(ticket) and ticket.seat == 7
}

test "any text can be tried as a path, and a name that's accepted finds its value" (path: Text) {
  var space = Namespace<Int>.new()
  space.create_value(path, 7) catch _ {
    expect space.list("/") == []
    return
  }

  expect space.get(path) == 7 and space.get(space.resolve(path).path) == 7
}
