import ./helpers { build, game_with, over, overlaid, refusal }

test "the mount that stops a removal can be undone, and the one above it stays" {
  var space = game_with(["/a over /game", "/b over /game"])
  expect space.remove_all("/a") fails :in_use(over("/a", "/game"))
  space.remove_all("/a") catch :in_use(mount) { space.undo_mount(mount) }
  expect space.get("/game/x") == "2" and space.mounts() == [over("/b", "/game")]

  space.remove_all("/a")
  space.unmount("/game")
  expect space.get("/game/x") == "0"
}

test "of equal mounts, only the latest is undone" {
  var space = game_with(["/a over /game", "/b over /game", "/a over /game"])
  (a, b) = (over("/a", "/game"), over("/b", "/game"))
  space.undo_mount(a)
  expect space.get("/game/x") == "2" and space.mounts() == [a, b]
  expect space.remove_all("/a") fails :in_use(a)

  space.undo_mount(a)
  expect space.get("/game/x") == "2" and space.mounts() == [b]
  expect space.undo_mount(a) fails :no_such_mount(a)
  expect space.mounts() == [b]
}

test "a mount has to be given just as it's listed now" {
  var space = game_with(["/a over /game"])
  kept = space.mounts()[0]
  space.move("/a", "/c")
  space.create_link("/l", "/game")
  for wrong in [kept, over("/c", "/l"), over("/c", "/game/"), over("/b", "/game"), over("", "")] {
    expect space.undo_mount(wrong) fails :no_such_mount(wrong)
  }

  expect space.get("/game/x") == "1"
  space.undo_mount(over("/c", "/game"))
  expect space.get("/game/x") == "0"
}

test "no other spelling of a stored path is accepted" {
  var space = game_with(["/a over /a", "/ over /"])
  listed = space.mounts()
  (right, wrong) = each(
    ("/a", each("a", "//a", "/a/", "/a/.", "/./a", "/../a", "/b/../a", "/a/x", "/A")),
    ("/", each("", "//", ".", "/.", "/..", "/a/..")),
  )

  mount = each(over(wrong, right), over(right, wrong))
  expect space.undo_mount(mount) fails :no_such_mount(mount)
  expect space.mounts() == listed
}

test "a refusal names both paths as they were given" {
  var space = game_with([])
  (source, point) = each(("/a", "/game"), ("a/", "//nowhere/.."), ("", ""))
  expect refusal(() => space.undo_mount(over(source, point)))
    == "{source} isn't mounted over {point}"
}

test "an ordinary mount isn't undone as an overlay" {
  var space = game_with(["/a over /game"])
  expect refusal(() => space.undo_mount(overlaid("/a", "/game"))) == "/a isn't overlaid on /game"
  expect space.mounts() == [over("/a", "/game")]
}

test "a mount that no path reaches can be undone, and so can one over the root" {
  var space = game_with(["/a over /game", "/b over /"])
  expect space.unmount("/game") fails :missing("/game")
  space.undo_mount(over("/a", "/game"))
  expect space.mounts() == [over("/b", "/")] and space.get("/x") == "2"

  space.undo_mount(over("/b", "/"))
  expect space.get("/game/x") == "0"
}

test "a hidden mount is undone, and not the one that's now seen at its path" {
  var space = build(["/game/", "/game/tex/", "/hd/", "/mod/", "/mod/tex/", "/night/"])
  space.mount("/hd", "/game/tex")
  space.mount("/mod", "/game")
  space.mount("/night", "/game/tex")
  listed = space.mounts()
  expect listed == [over("/mod", "/game"), over("/hd", "/game/tex"), over("/night", "/mod/tex")]
  expect space.undo_mount(over("/night", "/game/tex")) fails :no_such_mount(_)

  space.undo_mount(listed[1])
  expect space.mounts() == [listed[0], listed[2]]
  expect space.resolve("/game/tex").stored_path == "/night"
  expect space.remove("/hd") == :folder
}

test "a source is still in use at its other points" {
  var space = game_with(["/a over /game", "/a over /b"])
  (first, second) =
    each((over("/a", "/game"), over("/a", "/b")), (over("/a", "/b"), over("/a", "/game")))
  space.undo_mount(first)
  expect space.remove_all("/a") fails :in_use(second)
  space.undo_mount(second)
  space.remove_all("/a")
}
