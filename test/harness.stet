// What the scripts share: running a load beside a copier's thread, and watching its switches.
import cores
import replica { Heap }
import tasks

// The copier's thread.
pub type Thread = absent | ordinary | isolated

// Runs a load that makes one heap. The caller provides a new Collector, since a `with` in here
// wouldn't apply to the caller's closure.
pub fn beside<E: Copy>(thread: Thread, load: concurrent fn() fails E) {
  cores.each(2, core => if core == 0 {
    load()
  } else if thread == :ordinary {
    replica.run_copier()
  } else if thread == :isolated {
    tasks.isolated(() => replica.run_isolated_copier())
  })
}

// Calls safepoints until the collection ends. With a `nap` before each, they're too few to do the
// copier's work for it in time.
pub fn wait_for_switch(edit heap: Heap, nap: Duration? = none) {
  start = Clock.monotonic()
  while heap.is_collecting() {
    if Clock.monotonic() - start > 30s { panic("the collection didn't end") }
    if nap is some(time) { sleep(time) }
    heap.safepoint(room: 0)
  }
}

pub fn collect(edit heap: Heap) {
  heap.start_collection()
  wait_for_switch(edit heap)
}

pub fn sleep(time: Duration) {
  if tasks.sleep(time) is not :woke { panic("the script was canceled") }
}

// Panics unless the heap has switched, and has always kept to this budget.
pub fn check_pauses(heap: Heap, budget: Size = 1024) {
  Log.line("  {heap.stats}")
  if heap.stats.switches == 0 { panic("there was no switch") }
  if heap.stats.forced_switches > 0 { panic("a switch was forced") }
  if heap.stats.longest_pause > budget { panic("a pause was long") }
}
