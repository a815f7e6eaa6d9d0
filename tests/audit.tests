import namespace { BrokenLink, Namespace }
import ./helpers { broken_paths, build }

test "the audit lists each link that leads nowhere, and says why" {
  space = build(["/x = 1", "/ok -> x", "/me -> me", "/lost -> y", "/into -> x/y", "/chain -> lost"])
  expect space.audit() == [
    BrokenLink { path: "/chain", target: "lost", problem: :missing("/y") },
    BrokenLink { path: "/into", target: "x/y", problem: :not_a_folder("/x") },
    BrokenLink { path: "/lost", target: "y", problem: :missing("/y") },
    BrokenLink { path: "/me", target: "me", problem: :link_loop(["/me"]) },
  ]
}

test "a link that needs too many others leads nowhere" {
  space = build(["/x = 1", "/a -> b", "/b -> x"], link_limit: 1)
  expect space.audit().map(link => link.problem) == [:too_many_links(["/a", "/b"])]
}

test "a link breaks when its target is moved, covered or removed" {
  var space = build(["/a/", "/a/x = 1", "/b/", "/link -> a/x"])
  expect space.audit() == []
  match each(0..3) {
    0 => space.move("/a", "/c")
    1 => space.mount("/b", "/a")
    else => space.remove("/a/x")
  }

  expect broken_paths(space) == ["/link"]
}

test "a link is judged at each path where it's seen" {
  space = build(["/a/", "/a/up -> ../x", "/x = 1", "/b/", "/b/m/", "/a over /b/m"])
  expect space.audit()
    == [BrokenLink { path: "/b/m/up", target: "../x", problem: :missing("/b/x") }]
}

test "a hidden link is listed once it's revealed" {
  var space = build(["/a/", "/m/", "/m/lost -> nowhere", "/a over /m"])
  expect space.audit() == []
  space.unmount("/m")
  expect broken_paths(space) == ["/m/lost"]
}

test "a link is listed once if its folder is mounted over itself or the root" {
  expect broken_paths(build(["/a/", "/a/lost -> y", "/a over /a"])) == ["/a/lost"]
  expect broken_paths(build(["/a/", "/a/lost -> y", "/a over /"])) == ["/lost"]
}

// Each pack mounts the two before it, so there are trillions of paths to the first.
fn sixty_packs(as_overlays: Bool) -> Namespace<Text> {
  var space = build(["/packs/", "/empty/"])
  for pack in 0..60 {
    space.create_folder("/packs/{pack}")
    for needed in max(0, pack - 2)..pack {
      space.create_folder("/packs/{pack}/{needed}")
      (source, point) = ("/packs/{needed}", "/packs/{pack}/{needed}")
      if as_overlays { space.overlay(source, point) } else { space.mount(source, point) }
    }
  }

  space
}

test "the audit doesn't try every path to a link that works" {
  var space = sixty_packs(as_overlays: each(false, true))
  space.create_value("/packs/0/x", "1")
  space.create_link("/packs/0/link", "x")
  expect space.audit() == []
}

test "the audit doesn't search behind a mount" {
  var space = sixty_packs(as_overlays: each(false, true))
  space.create_link("/packs/0/lost", "nowhere")
  space.mount("/empty", "/packs")
  expect space.audit() == []
}

test "the audit doesn't try every path to links that never leave their pack" {
  var space = build([])
  for pack in 0..30 { space.create_folder("/p{pack}") }
  for pack in 2..30 {
    for (slot, needed) in [("a", pack - 1), ("b", pack - 2)] {
      space.create_folder("/p{pack}/deps/{slot}", make_parents: true)
      space.mount("/p{needed}", "/p{pack}/deps/{slot}")
    }
  }

  space.create_value("/p0/art/v30/logo", "1", make_parents: true)
  for n in 0..30 {
    space.create_link("/p0/art/v{n}/logo", "../../art/v{n + 1}/logo", make_parents: true)
  }

  expect space.audit() == []

  space.create_value("/p2/name", "2")
  space.create_link("/p0/art/out", "../../../name")
  expect space.audit()
    == [BrokenLink { path: "/p0/art/out", target: "../../../name", problem: :missing("/name") }]
}
