// Foresees which folders the limits in package.stet will refuse because of a link.
//
// They don't trust a link that's inside a folder that the run may edit. So a folder that's named by
// way of one can be edited only if it's inside the other folder, and that one's name is trusted.
// The runtime would refuse it with advice to change the limits, which a user can't do.
import file_details
import io
import system

// `path` is refused, and `target` is the same folder, named with no link.
pub data Untrusted { path: Path, target: Text }

// A place, as the names that lead down to it from the root. None but the last is a link.
type Names = List<Text>

// Where a path leads, and the links that it follows on the way.
data Route { path: Path, end: Names, links: List<Names> }

// Linux takes any more for a loop.
const max_links = 40

// `folders` are all that the run may edit.
pub fn check(folders: [Path]) {
  // If a path can't be followed, the call that opens it will say why.
  routes = folders.map(path => route_of(path)) catch _ { return }
  trusted = routes.filter(route => {
    not route.links.any(link => routes.any(other => is_within(link, other.end)))
  })

  for route in routes {
    if not trusted.any(other => is_within(route.end, other.end)) {
      fail Untrusted { path: route.path, target: "/" + route.end.join("/") }
    }
  }
}

fn is_within(place: Names, folder: Names) -> Bool { place.first_items(folder.size) == folder }

fn route_of(path: Path) -> Route {
  var route = Route { path, end: [], links: [] }
  if not path.display().starts_with("/") { route.follow(io.real_path(".")) }
  route.follow(path.display())
  route
}

// Goes on from the route's end. Names that lead to nothing are taken as they're written.
fn Route.follow(edit self, text: Str) {
  if text.starts_with("/") { @end.clear() }
  for name in text.split('/') {
    if name == "" or name == "." { continue }
    if name == ".." {
      _ = @end.pop()
      continue
    }

    @end.push(name)
    root: Path = "/"
    place = root.inside(@end.join("/")) else fail io.error(@path, :invalid)
    if file_details.metadata(place, follow: false)?.kind != :link { continue }
    if @links.size == max_links { fail io.error(@path, :invalid) }
    @links.push(@end)
    _ = @end.pop()
    @follow(system.decode_file_name(file_details.link_target(place)))
  }
}
