import random
import ./editor { Editor }
import ./model { Model, wide }
import ./objects { Objects }

test "touching every field changes no object, even the last one made" {
  var editor = Editor.new(Space.new(100, 1))
  (link_count, number_count) = each((2, 2), (20, 20))
  numbers = List.filled(number_count, 7)
  object = editor.new_immutable(List.filled(link_count, editor.originals.roots()), numbers)
  for field in 0..editor.originals.field_count() { editor.originals.touch(field) }

  expect editor.numbers(object) == numbers
  for index in 0..link_count {
    expect editor.link(object, index) == editor.originals.roots()
  }
}

test "mapping ahead changes no object and no entry of the log" (seed: u32) {
  var editor = Editor.new(Space.new(6000, 8)), replica = Space.without_roots(6000)
  var model = Model.new(8, wide), rng = random.new(seed)
  for _ in 0..2 {
    editor.start_logging()
    model.scramble(edit editor, edit rng, 30)
  }

  log_before = copy editor.log
  var mapped = Mapped {}
  mapped.extend(edit editor.originals, edit replica, edit editor.log)
  for entry in log_before.entries {
    editor.originals.touch(entry.field)
    editor.log.touch(entry.field)
  }

  _ = model.expect_match(editor)
  expect editor.log == log_before
  expect mapped.numbers >= editor.originals.numbers_used
}
