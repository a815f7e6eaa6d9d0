#!/bin/sh
# Releases a project that moves a value whose type leaves out 0, and checks what it prints.
set -eu
. "$(dirname "$0")/scratch_project.sh"

cat >src/main.stet <<'END'
import local/namespace { Namespace }

type Port = Int where 1 <= it <= 65535

fn main() {
  var config = Namespace<Port>.new()
  config.create_value("/port", 443)
  config.move("/port", "/https")
  Console.print("{config.get("/https")}")
}
END

stet release
[ "$(out/main)" = 443 ]
