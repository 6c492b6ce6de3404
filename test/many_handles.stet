// Handles by the million: no number of them lengthens a pause, or forces a switch.
import replica { Handle, Heap, Objects, Options, Ref }
import ./harness { Thread, beside, check_pauses, collect, wait_for_switch }

const million = 1_000_000
const large = Options { capacity: 8_000_000, handle_count: million }

fn take_handle(edit editor: replica.Editor, object: Ref, number: Int) -> Handle {
  if number % 2 == 0 { editor.new_strong_handle(object) } else { editor.new_weak_handle(object) }
}

fn clear_half_of_them() {
  var heap = Heap.new(large), numbers = Map<Handle, Int>()
  for number in 0..million {
    handle = heap.change(editor => {
      object = editor.new_immutable([], [number])
      take_handle(edit editor, object, number)
    })

    numbers[handle] = number
  }

  collect(edit heap)
  if numbers.size != million { panic("two handles were equal") }
  for handle, number in numbers {
    found = heap.target(handle).map(object => heap.number(object, 0))
    if found != (if number % 2 == 0 { number } else { none }) { panic("a handle is wrong") }
  }

  if heap.room() != 5_999_998 { panic("the room is wrong") }
  check_pauses(heap)
}

fn save_an_object_that_they_share() {
  var heap = Heap.new(large)
  handles = heap.change(editor => {
    object = editor.new_mutable(0, 1)
    List.filled_by(million, _ => editor.new_weak_handle(object))
  })

  heap.start_collection()
  harness.sleep(100ms)
  heap.change(editor => editor.set_root(0, editor.target(handles[0])))
  wait_for_switch(edit heap)
  root = heap.root(0) else panic("the object is lost")
  if handles.any(handle => heap.target(handle) != root) { panic("a handle is wrong") }
  check_pauses(heap)
}

fn replace_one_at_each_event() {
  handle_count = 100_000
  var heap = Heap.new(Options { capacity: 2_000_000, handle_count }), handles = Deque<Handle>()
  for event in 0..2_000_000 {
    heap.safepoint(room: 9)
    heap.change(editor => {
      if event >= handle_count and handles.pop_front() is some(oldest) {
        earlier = event - handle_count
        if editor.target(oldest) is some(object) {
          if editor.numbers(object) != [earlier; 8] { panic("a handle is wrong") }
        } else if earlier % 2 == 0 {
          panic("a strong handle was cleared")
        }

        editor.release(oldest)
      }

      newest = editor.new_immutable([], [event; 8])
      handles.push_back(take_handle(edit editor, newest, event))
    })
  }

  check_pauses(heap)
}

type Load = replacing | clearing | sharing

fn run(load: Load, thread: Thread) {
  Log.line("{load}, with the thread {thread}")
  with replica.Collector = replica.new_collector() {
    beside(thread, () => match load {
      :replacing => replace_one_at_each_event()
      :clearing => clear_half_of_them()
      :sharing => save_an_object_that_they_share()
    })
  }
}

fn main() {
  run(:replacing, :absent)
  for load in Load.all { run(load, :ordinary) }
}
