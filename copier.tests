import random
import ./editor { Editor }
import ./model { Model, narrow, wide }
import ./objects { Objects }

// A copier and its originals on one thread, so that a test can choose how their steps interleave.
type Rig { editor: Editor, copier: Copier }

fn Rig.new(
  capacity: WordCount,
  root_count: WordCount,
  replay_at: Size = 0,
  handle_count: WordCount = 0,
) -> Rig {
  Rig {
    editor: Editor.new(Space.new(capacity, root_count, handle_count)),
    copier: Copier.new(capacity, handle_count, replay_at),
  }
}

fn Rig.begin(edit self) { @copier.begin(@editor.originals) }

fn Rig.advance(edit self, budget: Size) -> ignorable Size {
  @editor.start_logging()
  steps = @copier.advance(@editor.originals, edit @editor.log, budget)
  expect steps == budget or (steps < budget and @copier.progress().has_caught_up(@editor.log))
  steps
}

fn Rig.try_switch(edit self, budget: Size) -> Pause {
  @copier.try_switch(edit @editor.originals, edit @editor.log, budget)
}

fn Rig.is_worth_a_pause(self, budget: Size) -> Bool {
  @copier.progress().is_worth_a_pause(@editor.log, budget)
}

fn Rig.finish(edit self) {
  @advance(1_000_000)
  expect @try_switch(0).has_switched
  @editor.stop_logging()
}

test "a write is kept wherever the scan has got to" {
  var rig = Rig.new(100, 2)
  early = rig.editor.new_mutable(1, 1)
  late = rig.editor.new_mutable(1, 0)
  peer = rig.editor.new_immutable([early], [42])
  rig.editor.set_link(late, 0, peer)
  rig.editor.set_root(0, early)
  rig.editor.set_root(1, late)
  rig.begin()
  rig.advance(each(0..=11))

  // The only link to the peer moves back, to an object that's scanned sooner.
  rig.editor.set_link(early, 0, peer)
  rig.editor.set_link(late, 0, none)
  rig.editor.set_number(early, 0, 7)
  rig.advance(each(0..=5))
  rig.editor.set_number(early, 0, 8)
  rig.finish()

  new_early = try rig.editor.root(0)
  new_peer = try rig.editor.link(new_early, 0)
  expect rig.editor.numbers(new_early) == [8] and rig.editor.numbers(new_peer) == [42]
  expect rig.editor.link(new_peer, 0) == new_early
  expect rig.editor.link(try rig.editor.root(1), 0) is none
}

test "a large object is copied across many batches, and repeated writes cost one step" {
  var rig = Rig.new(2000, 1)
  costs = rig.editor.new_mutable(0, 997)
  rig.editor.set_root(0, costs)
  rig.begin()
  for _ in 0..100 { expect rig.advance(10) == 10 }
  expect rig.advance(10) == 0

  for cost in 1..=500 { rig.editor.set_number(costs, 3, cost) }
  expect rig.advance(10) == 1
  rig.finish()
  expect rig.editor.number(try rig.editor.root(0), 3) == 500
}

test "the replica matches the model, however writes and batches interleave" (seed: u32) {
  (capacity, field_counts) = each((3000, narrow), (40_000, wide))
  handle_count = each(0, 12)
  var model = Model.new(8, field_counts, handle_count), rng = random.new(seed)
  var rig = Rig.new(capacity, 8, replay_at: rng.below(8), handle_count)
  model.scramble(edit rig.editor, edit rng, 60)
  for _ in 0..4 {
    rig.begin()
    for _ in 0..rng.below(25) {
      rig.advance(rng.below(capacity / 250))
      model.scramble(edit rig.editor, edit rng, 4)
      if rng.below(2) == 0 { rig.copier.tie_up_alone() }
    }

    rig.finish()
    model.note_switch(rig.editor)
  }

  // With no writes meanwhile, a replica has the reachable objects and nothing else.
  rig.begin()
  rig.finish()
  model.note_switch(rig.editor)
  expect rig.editor.originals.used == 9 + handle_count + model.live_words()
  model.drain(edit rig.editor)
}

// Begins to copy a chain of ten objects, which is 22 steps with the roots.
fn rig_with_chain() -> Rig {
  var rig = Rig.new(100, 1)
  for _ in 0..10 {
    head = rig.editor.new_immutable([rig.editor.root(0)], [])
    rig.editor.set_root(0, head)
  }

  rig.begin()
  rig
}

test "the switch goes ahead exactly when the remaining work fits the budget" {
  var rig = rig_with_chain()
  head = rig.editor.root(0)
  budget = each(0..30)
  pause = rig.try_switch(budget)
  expect pause == Pause { steps: min(budget, 22), has_switched: budget >= 22 }
  expect (rig.editor.root(0) == head) == (budget < 22)
}

test "once a pause has run out of budget, no switch looks likely until the copier has caught up" {
  var rig = rig_with_chain()
  expect rig.is_worth_a_pause(4) and not rig.is_worth_a_pause(1)
  expect not rig.try_switch(4).has_switched
  for _ in 4..22 {
    expect not rig.is_worth_a_pause(4)
    rig.advance(1)
  }

  expect rig.is_worth_a_pause(4)
}
