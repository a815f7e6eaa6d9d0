#!/bin/sh
# Releases and runs a project that imports the package and makes every call. AGENTS.md says why that
# can fail when the package itself is proved.
#
# Usage: importer.sh [TYPE VALUE]
set -eu
type=${1:-Int}
value=${2:-1}
. "$(dirname "$0")/scratch_project.sh"

cat >src/main.stet <<END
import local/namespace { Namespace }

pub type Setting = number(F64) | group(List<Setting>)
pub type Value = $type

fn main() {
  var space = Namespace<Value>.new()
  space.create_folder("/a")
  space.create_value("/a/x", $value)
  space.create_link("/link", "a/x")
  space.replace("/link", $value)
  _ = (space.resolve("/link"), space.inspect("/link"), space.explain("/link"))
  _ = space.get("/link")
  space.move("/a", "/b")
  space.create_value("/b/c/d/x", $value, make_parents: true)
  space.move("/b/c", "/b/e/f", make_parents: true)
  space.mount("/b", "/")
  _ = (space.list("/"), space.mounts(), space.audit())
  space.unmount("/")
  space.mount("/b", "/b")
  space.overlay("/b", "/")
  for mount in space.mounts() { space.undo_mount(mount) }
  space.remove("/link")
  space.unload("/b/e")
  space.remove_all("/b")
}
END

# Only the code that's called is checked, so a call that's added later has to be made here too.
for call in $(sed -n 's/^pub fn Namespace\.\([a-z_]*\).*/\1/p' "$package/namespace.stet"); do
  grep -q "\.$call(" src/main.stet || { echo "this script never calls $call" >&2; exit 1; }
done

stet release
out/main
