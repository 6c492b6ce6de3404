// Handles by the million: no number of them lengthens a pause, or forces a switch.
import cores
import replica { Handle, Heap, Objects, Options, Ref }
import tasks

const million = 1_000_000
const large = Options { capacity: 8_000_000, handle_count: million }

fn take_handle(edit editor: replica.Editor, object: Ref, number: Int) -> Handle {
  if number % 2 == 0 { editor.new_strong_handle(object) } else { editor.new_weak_handle(object) }
}

fn wait_for_switch(edit heap: Heap) {
  start = Clock.monotonic()
  while heap.is_collecting() {
    if Clock.monotonic() - start > 30s { panic("the collection didn't end") }
    heap.safepoint(room: 0)
  }
}

fn check_pauses(heap: Heap) {
  Console.print("{heap.stats}")
  if heap.stats.switches == 0 { panic("there was no switch") }
  if heap.stats.forced_switches > 0 or heap.stats.longest_pause > 1024 { panic("a pause was long") }
}

fn clear_half_of_them() {
  var heap = Heap.new(large), numbers = Map<Handle, Int>()
  for number in 0..million {
    handle = heap.change(editor => {
      object = editor.new_immutable([], [number])
      take_handle(edit editor, object, number)
    })

    numbers[handle] = number
  }

  heap.start_collection()
  wait_for_switch(edit heap)
  if numbers.size != million { panic("two handles were equal") }
  for handle, number in numbers {
    found = heap.target(handle).map(object => heap.number(object, 0))
    if found != (if number % 2 == 0 { number } else { none }) { panic("a handle is wrong") }
  }

  if heap.room() != 5_999_998 { panic("the room is wrong") }
  check_pauses(heap)
}

fn save_an_object_that_they_share() {
  var heap = Heap.new(large)
  handles = heap.change(editor => {
    object = editor.new_mutable(0, 1)
    List.filled_by(million, _ => editor.new_weak_handle(object))
  })

  heap.start_collection()
  if tasks.sleep(100ms) is not :woke { panic("the script was canceled") }
  heap.change(editor => editor.set_root(0, editor.target(handles[0])))
  wait_for_switch(edit heap)
  root = heap.root(0) else panic("the object is lost")
  if handles.any(handle => heap.target(handle) != root) { panic("a handle is wrong") }
  check_pauses(heap)
}

fn replace_one_at_each_event() {
  handle_count = 100_000
  var heap = Heap.new(Options { capacity: 2_000_000, handle_count }), handles = Deque<Handle>()
  for event in 0..2_000_000 {
    heap.safepoint(room: 9)
    heap.change(editor => {
      if event >= handle_count and handles.pop_front() is some(oldest) {
        earlier = event - handle_count
        if editor.target(oldest) is some(object) {
          if editor.numbers(object) != [earlier; 8] { panic("a handle is wrong") }
        } else if earlier % 2 == 0 {
          panic("a strong handle was cleared")
        }

        editor.release(oldest)
      }

      newest = editor.new_immutable([], [event; 8])
      handles.push_back(take_handle(edit editor, newest, event))
    })
  }

  check_pauses(heap)
}

fn main() {
  with replica.Collector = replica.new_collector() { replace_one_at_each_event() }

  with replica.Collector = replica.new_collector() {
    cores.each(2, core => if core == 0 {
      replace_one_at_each_event()
    } else {
      replica.run_copier()
    })
  }

  with replica.Collector = replica.new_collector() {
    cores.each(2, core => if core == 0 { clear_half_of_them() } else { replica.run_copier() })
  }

  with replica.Collector = replica.new_collector() {
    cores.each(2, core => if core == 0 {
      save_an_object_that_they_share()
    } else {
      replica.run_copier()
    })
  }
}
