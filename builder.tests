// Random programs for the tests of pacing.
import random
import ./replica { Editor, Handle, Objects, Ref }

// A program whose objects are often linked long after they're made.
pub data Builder {
  rng: random.Rng,
  // This leads to what the event has made so far.
  newest: Ref? = none,
  // This may have been set aside in any earlier event.
  set_aside: Handle? = none,
}

// Makes one random edit, which allocates no more than `words`.
pub fn Builder.take_turn(edit self, edit editor: Editor, words: Size) {
  match @rng.below(9) {
    0 | 1 => editor.set_root(1, @newest)
    2 => if @set_aside is some(handle) { editor.set_root(2, editor.target(handle)) }
    3 => if @newest is some(object) {
      if @set_aside.take() is some(handle) { editor.release(handle) }
      @set_aside = editor.new_weak_handle(object)
    }
    4 => if editor.root(0) is some(costs) {
      for index in 0..@rng.below(20) { editor.set_number(costs, index, 1) }
    }
    else => @newest = editor.new_immutable([@newest], List.filled(@rng.below(words - 1), 0))
  }
}
