// Reads a release from its folder.
import io
import ../manifest { Manifest }
import ../release { Release }
import ../report { CannotBegin }
import ../site { Address }

// If `only` is empty, it's the whole release.
pub fn read_release(path: Path, only: [Address] = []) -> Release {
  claim if succeeds and not only.is_empty() {
    every address: Address { result.contents.has(address) == only.has(address) }
  }

  (folder, listed) = open(path)
  if listed.redirect_in_circle() is some(from) {
    fail CannotBegin { message: "release.json: the redirect from {from} goes round in a circle" }
  }

  var wanted = release.assemble(listed, file => folder.read(file))
  if only.is_empty() { return wanted }

  named = Set.of(only)
  unlisted = named.keys().filter(address => not wanted.lists(address)).sorted()
  if not unlisted.is_empty() {
    fail CannotBegin { message: "--only: release.json doesn't list {unlisted.join(", ")}" }
  }

  wanted.narrow_to(named)
  wanted
}

// It needs none of the pages' files.
pub fn read_manifest(path: Path) -> Manifest { open(path).1 }

fn open(path: Path) -> (io.Folder, Manifest) {
  folder = io.Folder.open_to_read(path) catch e { fail CannotBegin { message: e.unquoted() } }
  source = folder.read("release.json") catch e { fail CannotBegin { message: e.unquoted() } }
  listed = manifest.parse(source) catch e { fail CannotBegin { message: "release.json: {e}" } }
  (folder, listed)
}
