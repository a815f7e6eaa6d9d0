import ./helpers { build }

test "removing returns the entry, and frees its name" {
  var space = build(["/a/", "/a/x = 1"])
  expect space.remove("/a/x") == :value("1") and space.remove("/a") == :folder
  expect space.list("/") == []
  expect space.remove("/a") fails :missing("/a")
  space.create_value("/a", "2")
  expect space.get("/a") == "2"
}

test "only remove_all removes a folder that has entries" {
  var space = build(["/a/", "/a/b/", "/a/b/x = 1", "/a/y = 2", "/ab = 3"])
  expect space.remove("/a") fails :not_empty("/a")
  space.remove_all("/a")
  expect space.list("/") == ["ab"]
}

test "removing a link leaves its target, with or without a trailing slash" {
  var space = build(["/a/", "/a/x = 1", "/link -> a"])
  path = each("/link", "/link/")
  if each(true, false) { space.remove_all(path) } else { expect space.remove(path) == :link("a") }
  expect space.list("/") == ["a"] and space.get("/a/x") == "1"
}

test "removing a folder leaves the targets of the links in it" {
  var space =
    build(["/a/", "/a/x = 1", "/b/", "/b/folder -> /a", "/b/value -> ../a/x", "/b/up -> .."])
  space.remove_all("/b")
  expect space.list("/") == ["a"] and space.get("/a/x") == "1"
}

test "a link that leads nowhere can be removed" {
  var space = build(["/me -> me", "/lost -> nowhere"])
  expect space.remove("/me") == :link("me") and space.remove("/lost") == :link("nowhere")
}

test "the root can't be removed, and nor can anything by way of a final dot" {
  var space = build(["/a/", "/a/b/", "/link -> a"])
  expect space.remove_all(each("/", "/link/.", "/a/b/..")) fails :no_name(_)
  expect space.list("/a") == ["b"]
}
