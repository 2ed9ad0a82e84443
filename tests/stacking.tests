// Compares stacking, blocking and activation with a slow model that follows owners one at a time.
import winstack { Blocks, Desktop, Display, Extent, Family, Rect, WindowId }

data Declared { owner: WindowId?, layer: Int, blocks: Blocks }

type Model {
  // In the order that they were opened.
  windows: Map<WindowId, Declared> = Map(),
  // From back to front, as if there were no layers.
  pile: List<WindowId> = [],
  used: List<WindowId> = [],
}

// The window, its owner, that one's owner and so on.
fn Model.chain(self, id: WindowId) -> List<WindowId> {
  var chain: List<WindowId> = [id]
  while @windows[chain[chain.size - 1]].owner is some(owner) { chain.push(owner) }
  chain
}

fn Model.layer(self, id: WindowId) -> Int {
  @chain(id).map(link => @windows[link].layer).max() else never
}

fn Model.order(self) -> List<WindowId> { @pile.sorted_by(id => @layer(id)) }

// Raising a family takes its root past all other roots in the pile.
fn Model.families(self) -> List<Family> {
  @pile.reversed()
    .filter(id => @windows[id].owner is none)
    .map(id => Family { id, is_minimized: false })
}

fn Model.receiver(self, id: WindowId) -> WindowId {
  var root = @chain(id).last(), receiver = id
  for other, declared in @windows {
    if declared.blocks is :everything { root = @chain(other).last() }
  }

  for other, declared in @windows {
    if declared.blocks is not :nothing and @chain(other).last() == root { receiver = other }
  }

  if @chain(id).has(receiver) { id } else { receiver }
}

fn Model.use(edit self, id: WindowId) {
  for link in @chain(id).reversed() {
    branch = @pile.filter(other => @chain(other).has(link))
    @pile = @pile.filter(other => not branch.has(other)) + branch
  }

  @used.push(id)
}

fn Model.open(edit self, id: WindowId, declared: Declared) {
  @windows[id] = declared
  @pile.push(id)
  @use(id)
  @use(@receiver(id))
}

fn Model.close(edit self, id: WindowId) -> List<WindowId> {
  closed = @order().filter(other => @chain(other).has(id))
  heir = if closed.any(other => other == @used.last()) { @windows[id].owner } else { none }
  @windows.retain((other, _) => not closed.has(other))
  @pile.retain(other => not closed.has(other))
  @used.retain(other => not closed.has(other))
  if (heir else @used.last()) is some(next) { @use(@receiver(next)) }
  closed
}

type Layer = Int where -1 <= it <= 1

// A u8 picks one of the open windows.
type Step =
  | open(Layer, Blocks)
  | open_owned(u8, Layer, Blocks)
  | open_palette(u8)
  | activate(u8)
  | close(u8)

fn Model.pick(self, pick: u8) -> WindowId? {
  if @pile.is_empty() { none } else { @pile[Int(pick) % @pile.size] }
}

fn open_in_both(edit desktop: Desktop, edit model: Model, declared: Declared) {
  Declared { owner, layer, blocks } = declared
  model.open(desktop.open(Extent(9, 9), owner: owner, layer: layer, blocks: blocks), declared)
}

test "the order and the active window agree with the model" (steps: List<Step>) {
  var desktop = Desktop([Display(1, Rect(0, 0, 800, 600))]), model = Model {}
  plain = Declared { owner: none, layer: 0, blocks: :nothing }
  for _ in 0..3 { open_in_both(edit desktop, edit model, plain) }

  for step in steps {
    match step {
      :open(layer, blocks) =>
        open_in_both(edit desktop, edit model, Declared { owner: none, layer, blocks })
      :open_owned(pick, layer, blocks) =>
        open_in_both(edit desktop, edit model, Declared { owner: model.pick(pick), layer, blocks })
      :open_palette(pick) =>
        open_in_both(edit desktop, edit model, Declared { ..plain, owner: model.pick(pick) })
      :activate(pick) => if model.pick(pick) is some(id) {
        model.use(model.receiver(id))
        expect desktop.activate(id) == model.receiver(id)
      }
      :close(pick) => if model.pick(pick) is some(id) {
        expect desktop.close(id) == model.close(id)
      }
    }

    layout = desktop.layout()
    expect layout.windows.map(window => window.id) == model.order()
    expect layout.active == model.used.last()
    expect desktop.families() == model.families()
    for window in layout.windows {
      expect window.owner == model.windows[window.id].owner
      expect window.layer == model.layer(window.id)
      expect (desktop.blocker(window.id) else window.id) == model.receiver(window.id)
    }
  }
}
