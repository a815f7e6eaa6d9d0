import system { FakeLog, FakeStdout }

test "the demo shows a route, an audit, an overlay, a loop, a refusal and an unload" {
  var stdout = FakeStdout.new()
  code = with Console = edit stdout, Log = FakeLog.new() { main() }
  expect code == 0
  expect stdout.out.utf8_lossy().lines() == [
    "/game/logo:",
    "  start at /",
    "  down to /game",
    "  follow /game/logo -> ../theme/logo",
    "  up to /",
    "  down to /theme",
    "  cross /theme, which shows /winter",
    "  down to /theme/logo",
    "  found snowflake.png",
    "broken link /game/cursor: /theme/cursor doesn't exist",
    "after the unmount, the logo is sun.png",
    "as an overlay, the theme has cursor and logo",
    "/game/cursor:",
    "  start at /",
    "  down to /game",
    "  follow /game/cursor -> /theme/cursor",
    "  start at /",
    "  down to /theme",
    "  cross /theme, which shows /winter",
    "  fall through to the layer stored at /theme",
    "  down to /theme/cursor",
    "  found arrow.png",
    "refused: /theme/cursor is read-only",
    "without its link, the logo is still sun.png",
    "/ping:",
    "  start at /",
    "  follow /ping -> pong",
    "  follow /pong -> ping",
    "  but these links form a loop: /ping, /pong",
    "refused: /game can't go inside itself",
    "undoing /winter over /theme",
    "/spring is left over /theme",
  ]
}
