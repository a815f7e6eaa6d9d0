import namespace { Namespace }
import ./helpers { build, trace_of }

test "a relative target starts at the link's folder, and an absolute one at the root" {
  space = build(["/a/", "/a/x = inner", "/x = outer", "/a/near -> x", "/a/far -> /x"])
  expect space.get("/a/near") == "inner" and space.resolve("/a/near").path == "/a/x"
  expect space.get("/a/far") == "outer" and space.resolve("/a/far").path == "/x"
}

test "a parent step after a link leaves the target's folder, and not the link's" {
  space = build(["/a/", "/a/b/", "/short -> a/b"])
  expect space.resolve("/short/..").path == "/a"
}

test "the trace shows each link and its target" {
  space = build(["/a/", "/a/x = 1", "/a/top -> ..", "/y -> /a/x"])
  expect trace_of(space.resolve("/a/top/y").steps) == [
    "start at /",
    "down to /a",
    "follow /a/top -> ..",
    "up to /",
    "follow /y -> /a/x",
    "start at /",
    "down to /a",
    "down to /a/x",
  ]
}

test "inspect follows every link but the path's last" {
  space = build(["/a/", "/a/y -> nowhere", "/b -> a", "/c -> b"])
  found = space.inspect(each("/c/y", "/c/y/"))
  expect found.entry == :link("nowhere") and found.path == "/a/y"
  expect space.inspect("/c/.").entry == :folder
  expect space.resolve("/c/y") fails :missing("/a/nowhere")
}

test "changes go through links, but a link's own name is taken even if it leads nowhere" {
  var space = build(["/a/", "/b -> a", "/b/x = 1", "/y -> b/x", "/z -> nowhere"])
  space.replace("/y", "2")
  expect space.get("/a/x") == "2"
  expect space.create_value("/z", "3") fails :already_exists("/z")
  expect space.create_link("/w", "") fails :empty_path
}

test "a loop names its own links, and not those that lead to it or that it passes" {
  space = build(["/in -> a", "/a -> dot/b", "/b -> c/x", "/c -> /a", "/dot -> .", "/me -> me"])
  expect space.resolve("/in") fails :link_loop(["/a", "/b", "/c"])
  expect space.resolve("/me") fails :link_loop(["/me"])
  expect space.explain("/me") == [:start, :link("/me", "me")]
}

test "passing the same link again isn't a loop" {
  space = build(["/dot -> .", "/twice -> dot/dot", "/x = 1"])
  expect space.get("/dot/twice/dot/twice/x") == "1"
}

test "a path may use exactly as many links as the limit" {
  space = build(["/a -> b", "/b -> c", "/c -> x", "/x = 1"], link_limit: 2)
  expect space.get("/b") == "1"
  expect space.resolve("/a") fails :too_many_links(["/a", "/b", "/c"])
}

test "the limit is 40 unless it's chosen, and may be 0" {
  var space = Namespace<Int>.new()
  space.create_link("/dot", ".")
  expect space.resolve("/dot".repeat(40)).path == "/"
  expect space.resolve("/dot".repeat(41)) fails :too_many_links(links) and links.size == 41
  expect build(["/dot -> ."], link_limit: 0).resolve("/dot") fails :too_many_links(["/dot"])
}

test "a loop that closes just at the limit is reported as a loop" {
  expect build(["/a -> b", "/b -> a"], link_limit: 2).resolve("/a") fails :link_loop(["/a", "/b"])
}

test "links that double at each level are stopped by the limit" {
  var space = build(["/0 -> ."])
  for level in 1..100 { space.create_link("/{level}", "{level - 1}/{level - 1}") }
  expect space.resolve("/99") fails :too_many_links(_)
  expect space.resolve("/30") fails :too_many_links(_)
}
