// What the tests share. The model uses none of it.
import namespace { Mount, Namespace, Problem, Step }
import random

// Builds a namespace from lines such as "/a/" for a folder, "/a/x = 1" for a value, "/y -> a/x" for
// a link, "/a over /b" for a mount and "/a on /b" for an overlay.
pub fn build(lines: [Str], link_limit: Size = 40) -> Namespace<Text> {
  var space = Namespace<Text>.new(link_limit)
  for line in lines {
    if line.cut_text(" = ") is (path, some(value)) {
      space.create_value(path, value)
    } else if line.cut_text(" -> ") is (path, some(target)) {
      space.create_link(path, target)
    } else if line.cut_text(" over ") is (source, some(point)) {
      space.mount(source, point)
    } else if line.cut_text(" on ") is (source, some(point)) {
      space.overlay(source, point)
    } else {
      space.create_folder(line)
    }
  }

  space
}

pub fn over(source: Str, point: Str) -> Mount { Mount { source, point } }

pub fn overlaid(source: Str, point: Str) -> Mount { Mount { source, point, is_overlay: true } }

pub fn broken_paths(space: Namespace<Text>) -> List<Text> { space.audit().map(link => link.path) }

// Returns a trace as it's printed.
pub fn trace_of(steps: [Step]) -> List<Text> { steps.map(step => "{step}") }

// Returns the sentence that a call is refused with.
pub fn refusal(call: fn() fails Problem) -> Text {
  call() catch problem { return "{problem}" }
  "accepted"
}

pub fn pick<T: Copy>(edit rng: random.Rng, choices: [T]) -> T {
  rng.choice(choices) else panic("there's a choice")
}

// Three folders that each have a value x, and then these lines.
pub fn game_with(lines: [Str]) -> Namespace<Text> {
  build(["/game/", "/a/", "/b/", "/game/x = 0", "/a/x = 1", "/b/x = 2"] + lines)
}
