// Audits a game under thousands of overlays, with each kind of thing that a mod can add. If the
// work for an entry grew with the number of mods, each would take a minute or more.
import namespace { Namespace }

const mods = 5000
const entries = 30

table Content    | broken_paths: Int {
  own_links      | 0
  base_links     | 0
  absolute_links | 0
  chained_links  | 0
  lost_links     | 2
  folders        | 0
}

fn add(edit space: Namespace<Int>, content: Content, mod: Str, name: Str) {
  space.create_value("{mod}/tex/{name}", 1, make_parents: true)
  (path, target) = match content {
    :own_links => ("ui/{name}", "../tex/{name}")
    :base_links => ("ui/{name}", "/game/tex/base")
    :absolute_links => ("ui/{name}", "/game/tex/{name}")
    :chained_links => {
      space.create_link("{mod}/tex/{name}.old", name)
      ("{name}", "tex/{name}.old")
    }
    :lost_links => ("ui/{name}", "../tex/{name}.old")
    :folders => ("{name}/ui/link", "../../tex/{name}")
  }

  space.create_link("{mod}/{path}", target, make_parents: true)
}

fn main() {
  for content in Content.all {
    var space = Namespace<Int>.new()
    space.create_value("/game/tex/base", 0, make_parents: true)
    for mod in 0..mods {
      for n in 0..entries { add(edit space, content, "/m{mod}", "n{mod}_{n}") }
      space.overlay("/m{mod}", "/game")
    }

    start = Clock.monotonic()
    broken = space.audit()
    time = Clock.monotonic() - start
    Console.print("{content.name}: {time}")
    if broken.size != content.broken_paths * mods * entries { panic("wrong answer") }
    if time > 10s { panic("too slow") }
  }
}
