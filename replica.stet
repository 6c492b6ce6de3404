// A garbage-collected heap that builds a compact replica on a background thread, while the program
// keeps using the originals. Logged writes are replayed, and then one brief pause switches over.
//
//     with replica.Collector = replica.new_collector() {
//       replica.run(replica.Options { capacity: 1 << 20 }, heap => serve(edit heap))
//     }

pub module

import cores
import tasks { Notify }
import ./copier { Copier }
import ./editor
import ./handover { Job, Station }
import ./options
import ./pacer { Change, Pacer }
import ./space { Space }
import ./write_log { WriteLog }

part heap

pub type Options = options.Options
pub type WordCount = space.WordCount
pub type Editor = editor.Editor
pub type Ref = space.Ref
pub type NoRoom = editor.NoRoom

// A Heap and an Editor both read objects through this, so import it by name.
pub trait Objects = space.Objects

// What the program's thread and the copier's share. Provide it around `run`.
internal locked port Collector = Station

pub fn new_collector() -> List<Station> { handover.new_stations() }

// Returns how many words an object takes, for asking a safepoint for room.
pub fn size_of(link_count: Size, number_count: Size) -> Int {
  space.size_of(link_count, number_count)
}

pub data NoThread {}

NoThread is Shown {
  fn text(self) -> Text { "the system refused a thread for the copier" }
}

locked port CopierThread = cores.Crew<Notify>

// Runs `body` with a new heap, and the heap's copier on a thread of its own. Both end when `body`
// does. Call it from main's own task, since no other can start a thread.
pub fn run<R: Copy + Owned, E: Copy>(
  options: Options,
  body: concurrent fn(edit Heap) -> R fails E,
) -> R fails NoThread | E uses Collector, tasks {
  with CopierThread = cores.Crew<Notify>.new(max_threads: 1) {
    cores.with_threads(
      CopierThread,
      () => {
        var new_heap = Heap.new(options)
        if not CopierThread.start(new_heap.wakeup) { fail NoThread {} }
        body(edit new_heap)
      },
      wakeup => handover.run_batches(wakeup),
    )
  }
}
