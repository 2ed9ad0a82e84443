fn Stack.ids(self) -> List<WindowId> { @entries.map(entry => entry.id) }

test "a family comes forward together, and the others keep their order" {
  var stack = Stack()
  editor = stack.open(none, 0)
  find = stack.open(editor, 0)
  mail = stack.open(none, 0)
  music = stack.open(none, 0)
  stack.activate(each(editor, find))
  expect stack.ids() == [mail, music, editor, find]
}

test "within a family, the chosen window's branch comes foremost" {
  var stack = Stack()
  editor = stack.open(none, 0)
  find = stack.open(editor, 0)
  help = stack.open(find, 0)
  colors = stack.open(editor, 0)
  expect stack.ids() == [editor, find, help, colors]
  stack.activate(find)
  expect stack.ids() == [editor, colors, find, help]
  stack.activate(editor)
  expect stack.ids() == [editor, colors, find, help]
}

test "a family that spans layers comes to the front of each" {
  var stack = Stack()
  editor = stack.open(none, 0)
  tools = stack.open(editor, 1)
  clock = stack.open(none, 1)
  mail = stack.open(none, 0)
  expect stack.ids() == [editor, mail, tools, clock]
  stack.activate(editor)
  expect stack.ids() == [mail, editor, clock, tools]
}

test "a window is lifted to its owner's layer" {
  var stack = Stack()
  clock = stack.open(none, 5)
  alarm = stack.open(clock, -1)
  mail = stack.open(none, 4)
  expect stack.ids() == [mail, clock, alarm]
}

test "an unknown window can't be activated or be an owner" {
  var stack = Stack()
  expect stack.open(WindowId(1), 0) fails UnknownWindow { .. }
  expect stack.activate(WindowId(1)) fails UnknownWindow { .. }
  expect stack == Stack()
}
