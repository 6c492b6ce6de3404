// A cache that's keyed by address, and drops its dead entries a few at a time.
import replica { Editor, Handle, Objects, Ref }

type AddressCache { routes: Map<u32, Handle> = Map(), addresses: Map<Handle, u32> = Map() }

fn AddressCache.put(edit self, edit editor: Editor, address: u32, route: Ref) {
  if @routes.get(address) is some(replaced) { @remove(edit editor, replaced) }
  handle = editor.new_weak_handle(route)
  @routes[address] = handle
  @addresses[handle] = address
}

// Call this at each event, before `put`. Dropping two for each that's added lets it catch up.
fn AddressCache.drop_dead_entries(edit self, edit editor: Editor) {
  for _ in 0..2 {
    handle = editor.cleared_handle() else return
    @remove(edit editor, handle)
  }
}

fn AddressCache.remove(edit self, edit editor: Editor, handle: Handle) {
  address = @addresses.swap_remove(handle) else panic("every weak handle is this cache's")
  _ = @routes.swap_remove(address)
  editor.release(handle)
}
