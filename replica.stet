// A garbage-collected heap that builds a compact replica on a background thread, while the program
// keeps using the originals. Logged writes are replayed, and then one brief pause switches over.
//
//     with replica.Collector = replica.new_collector() {
//       cores.each(2, core => if core == 0 { use_a_heap() } else { replica.run_copier() })
//     }

pub module

import tasks { Notify }
import ./change { Change }
import ./copier { Copier, Progress }
import ./debt { Debt }
import ./editor
import ./handover { Aside, Board, Job, JobSlot, Noticeboard, Outlook, SideTable, Workbench }
import ./handles { HandleTable }
import ./layout
import ./mapping { Mapped }
import ./objects
import ./options
import ./pace { Pace }
import ./pacer { Pacer }
import ./space { Space }
import ./warm_up { WarmUp }
import ./write_log { WriteLog }

part heap

pub type Options = options.Options
pub type WordCount = space.WordCount
pub type Editor = editor.Editor
pub type Ref = space.Ref
pub type Handle = handles.Handle
pub type NoRoom = editor.NoRoom
pub type NoHandle = handles.NoHandle

// A Heap and an Editor both read objects through this, so import it by name.
pub trait Objects = objects.Objects

// What one heap and its copier share. Provide it around both of their threads.
pub port Collector {}

pub type CollectorParts { wakeup: Notify }

pub CollectorParts is Collector {
  with Workbench = JobSlot { wakeup: @wakeup }
  with SideTable = Aside {}
  with Noticeboard = Board {}
}

pub fn new_collector() -> CollectorParts uses tasks { CollectorParts { wakeup: Notify.new() } }

// Copies for the Collector's heap, until that's dropped or this task is canceled. Call it on a
// thread of its own, which a package isn't allowed to start.
//
// Careful: inside a request, a worker or an isolated call, use `run_isolated_copier`. There the
// runtime would copy the whole replica at each of this one's batches.
pub fn run_copier() uses Noticeboard, SideTable, Workbench, tasks {
  handover.run_batches(:side_table)
}

// Does the same wherever it's called, but writers wait longer for each batch.
pub fn run_isolated_copier() uses Noticeboard, SideTable, Workbench, tasks {
  handover.run_batches(:workbench)
}

// Returns how many words an object takes, for asking a safepoint for room.
pub fn size_of(link_count: Size, number_count: Size) -> Int {
  layout.size_of(link_count, number_count)
}
