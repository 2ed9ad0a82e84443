fn Stack.ids(self) -> List<WindowId> { @entries.map(entry => entry.id) }

test "a family comes forward together, and the others keep their order" {
  var stack = Stack()
  editor = stack.open(none, 0)
  find = stack.open(editor, 0)
  mail = stack.open(none, 0)
  music = stack.open(none, 0)
  _ = stack.activate(each(editor, find))
  expect stack.ids() == [mail, music, editor, find]
}

test "within a family, the chosen window's branch comes foremost" {
  var stack = Stack()
  editor = stack.open(none, 0)
  find = stack.open(editor, 0)
  help = stack.open(find, 0)
  colors = stack.open(editor, 0)
  expect stack.ids() == [editor, find, help, colors]
  _ = stack.activate(find)
  expect stack.ids() == [editor, colors, find, help]
  _ = stack.activate(editor)
  expect stack.ids() == [editor, colors, find, help]
}

test "a family that spans layers comes to the front of each" {
  var stack = Stack()
  editor = stack.open(none, 0)
  tools = stack.open(editor, 1)
  clock = stack.open(none, 1)
  mail = stack.open(none, 0)
  expect stack.ids() == [editor, mail, tools, clock]
  _ = stack.activate(editor)
  expect stack.ids() == [mail, editor, clock, tools]
}

test "a window is lifted to its owner's layer" {
  var stack = Stack()
  clock = stack.open(none, 5)
  alarm = stack.open(clock, -1)
  mail = stack.open(none, 4)
  expect stack.ids() == [mail, clock, alarm]
}

test "an unknown window can't be activated or be an owner" {
  var stack = Stack()
  expect stack.open(WindowId(1), 0) fails UnknownWindow { .. }
  expect stack.activate(WindowId(1)) fails UnknownWindow { .. }
  expect stack == Stack()
}

test "a dialog takes its family's input, apart from that of the windows that it owns" {
  var stack = Stack()
  mail = stack.open(none, 0)
  editor = stack.open(none, 0)
  tools = stack.open(editor, 0)
  save = stack.open(editor, 0, :family)
  help = stack.open(save, 0)
  expect stack.activate(mail) == mail
  expect stack.activate(each(editor, tools, save)) == save
  expect stack.active() == save and stack.ids() == [mail, editor, tools, save, help]
  expect stack.activate(help) == help
}

test "of two dialogs in a family, the newer one gets the input" {
  var stack = Stack()
  editor = stack.open(none, 0)
  save = stack.open(editor, 0, each(:family, :everything))
  warning = stack.open(each(editor, save), 0, each(:family, :everything))
  expect stack.activate(each(editor, save)) == warning
}

test "a dialog that blocks everything outranks a newer one in another family" {
  var stack = Stack()
  editor = stack.open(none, 0)
  sign_in = stack.open(none, 0, :everything)
  save = stack.open(editor, 0, :family)
  expect stack.active() == sign_in and stack.ids() == [editor, save, sign_in]
  expect stack.activate(each(editor, save)) == sign_in

  shutdown = stack.open(none, 0, :everything)
  expect stack.activate(sign_in) == shutdown
}

test "a window that opens while it's blocked goes behind the dialog" {
  var stack = Stack()
  editor = stack.open(none, 0)
  save = stack.open(editor, 0, :family)
  tools = stack.open(editor, 0)
  expect stack.active() == save and stack.ids() == [editor, tools, save]
}

test "opening and closing raise a family, and the others keep their order" {
  var stack = Stack()
  mail = stack.open(none, 0)
  editor = stack.open(none, 0)
  music = stack.open(none, 0)
  notes = stack.open(none, 0)
  _ = stack.activate(mail)
  find = stack.open(editor, 0)
  expect stack.ids() == [music, notes, mail, editor, find]
  _ = stack.close(notes)
  expect stack.ids() == [music, mail, editor, find]

  // This raises two families: its own, and then that of the dialog that blocks it.
  sign_in = stack.open(none, 0, :everything)
  playlist = stack.open(music, 0)
  expect stack.ids() == [mail, editor, find, music, playlist, sign_in]
}

test "closing a window closes all that it owns" {
  var stack = Stack()
  editor = stack.open(none, 0)
  find = stack.open(editor, 0)
  help = stack.open(find, 1)
  tools = stack.open(editor, 0)
  expect stack.close(find) == [find, help]
  expect stack.active() == tools
  expect stack.close(help) fails UnknownWindow { .. }
  expect stack.close(editor) == [editor, tools]
  expect stack.active() is none
}

test "a closed dialog gives the activation back to its owner" {
  var stack = Stack()
  editor = stack.open(none, 0)
  save = stack.open(editor, 0, :family)
  mail = stack.open(none, 0)
  _ = stack.activate(save)
  _ = stack.close(save)
  expect stack.active() == editor and stack.ids() == [mail, editor]
}

test "with no owner, the last active window takes over, and not the frontmost" {
  var stack = Stack()
  _clock = stack.open(none, 9)
  editor = stack.open(none, 0)
  _tools = stack.open(editor, 0)
  _ = stack.activate(editor)
  mail = stack.open(none, 0)
  _ = stack.close(mail)
  expect stack.active() == editor
}

test "closing an inactive dialog can put an older one back in charge" {
  var stack = Stack()
  sign_in = stack.open(none, 0, :everything)
  editor = stack.open(none, 0)
  shutdown = stack.open(editor, 0, :everything)
  save = stack.open(editor, 0, :family)
  expect stack.active() == save
  _ = stack.close(shutdown)
  expect stack.active() == sign_in
}

test "the history doesn't grow as windows are activated" {
  var stack = Stack()
  editor = stack.open(none, 0)
  mail = stack.open(none, 0)
  for id in [editor, mail, editor, editor] { _ = stack.activate(id) }
  expect stack.history == [mail, editor]
}

fn Stack.roots(self) -> List<WindowId> { @families().map(family => family.id) }

test "families are listed by when they were raised, whatever their layers" {
  var stack = Stack()
  clock = stack.open(none, 9)
  editor = stack.open(none, 0)
  _tools = stack.open(editor, 1)
  mail = stack.open(none, 0)
  expect stack.roots() == [mail, editor, clock]
  _ = stack.activate(stack.roots()[1])
  expect stack.roots() == [editor, mail, clock]
  _ = stack.close(mail)
  expect stack.roots() == [editor, clock]
}

test "a family keeps its place in the list when the window that raised it closes" {
  var stack = Stack()
  editor = stack.open(none, 0)
  mail = stack.open(none, 0)
  find = stack.open(editor, 0)
  music = stack.open(none, 0)
  _ = stack.close(find)
  expect stack.roots() == [music, editor, mail]
}
