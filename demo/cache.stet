// A cache with a fixed number of lines, which keeps no route alive.
import replica { Editor, Handle, Objects, Ref }

// Each line uses one handle at most, so allow for that many in `handle_count`.
type RouteCache { lines: List<Line?> = List.filled(100, none) }
data Line { address: u32, route: Handle }

fn RouteCache.get(self, objects: any Objects, address: u32) -> Ref? {
  line = try @lines[address % @lines.size]
  if line.address == address { objects.target(line.route) } else { none }
}

fn RouteCache.put(edit self, edit editor: Editor, address: u32, route: Ref) {
  edit line = @lines[address % @lines.size]

  // Even a handle that's been cleared has to be released.
  if line.take() is some(evicted) { editor.release(evicted.route) }
  line = Line { address, route: editor.new_weak_handle(route) }
}
