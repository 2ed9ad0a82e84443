// Compares stacking, blocking, activation and minimizing with a slow model that follows owners one
// at a time.
import winstack {
  Blocks, Desktop, DialogInTheWay, Display, Extent, Family, Point, Rect, Visibility, WindowId,
}

data Declared { owner: WindowId?, layer: Int, blocks: Blocks }

type Model {
  // In the order that they were opened.
  windows: Map<WindowId, Declared> = Map(),
  // From back to front, as if there were no layers.
  pile: List<WindowId> = [],
  used: List<WindowId> = [],
  minimized: List<WindowId> = [],
  active: WindowId? = none,
}

// The window, its owner, that one's owner and so on.
fn Model.chain(self, id: WindowId) -> List<WindowId> {
  var chain: List<WindowId> = [id]
  while @windows[chain[chain.size - 1]].owner is some(owner) { chain.push(owner) }
  chain
}

fn Model.layer(self, id: WindowId) -> Int {
  @chain(id).map(link => @windows[link].layer).max() else never
}

fn Model.order(self) -> List<WindowId> { @pile.sorted_by(id => @layer(id)) }

fn Model.shows(self, id: WindowId) -> Bool { not @chain(id).any(link => @minimized.has(link)) }

fn Model.visibility(self, id: WindowId) -> Visibility {
  if @minimized.has(id) { :minimized } else if @shows(id) { :showing } else { :hidden_by_owner }
}

fn Model.layout(self) -> List<WindowId> { @order().filter(id => @shows(id)) }

// Raising a family takes its root past all other roots in the pile.
fn Model.families(self) -> List<Family> {
  roots = @pile.reversed().filter(id => @windows[id].owner is none)
  roots.filter(id => @shows(id)).map(id => Family { id, is_minimized: false })
    + roots.filter(id => not @shows(id)).map(id => Family { id, is_minimized: true })
}

fn Model.receiver(self, id: WindowId) -> WindowId {
  var root = @chain(id).last(), receiver = id
  for other, declared in @windows {
    if declared.blocks is :everything { root = @chain(other).last() }
  }

  for other, declared in @windows {
    if declared.blocks is not :nothing and @chain(other).last() == root { receiver = other }
  }

  if @chain(id).has(receiver) { id } else { receiver }
}

fn Model.raise(edit self, id: WindowId) {
  for link in @chain(id).reversed() {
    branch = @pile.filter(other => @chain(other).has(link))
    @pile = @pile.filter(other => not branch.has(other)) + branch
  }
}

fn Model.use(edit self, id: WindowId) {
  @raise(id)
  @used.push(id)
  @active = id
}

fn Model.bring_back(edit self, id: WindowId) {
  @minimized = @minimized.filter(other => not @chain(id).has(other))
}

fn Model.activate(edit self, id: WindowId) {
  if not @shows(id) {
    @bring_back(id)
    @raise(id)
  }

  @use(@receiver(id))
}

fn Model.hand_over(edit self, heir: WindowId?) {
  @active = none
  if (heir else @used.filter(id => @shows(id)).last()) is some(next) { @use(@receiver(next)) }
}

fn Model.dialog_in_the_way(self, id: WindowId) -> WindowId? {
  var newest: WindowId? = none
  for other, declared in @windows {
    if declared.blocks is :nothing or not @chain(other).has(id) { continue }
    if @windows[id].owner is not none or declared.blocks is :everything { newest = other }
  }

  newest
}

fn Model.minimize(edit self, id: WindowId) -> List<WindowId> {
  before = @layout()
  @minimized.push(id)
  if @active is some(active) and not @shows(active) { @hand_over(@windows[id].owner) }
  before.filter(other => not @shows(other))
}

fn Model.open(edit self, id: WindowId, declared: Declared) {
  @windows[id] = declared
  @pile.push(id)
  if declared.blocks is not :nothing { @bring_back(id) }
  if @shows(id) {
    @use(id)
    @use(@receiver(id))
  } else {
    @used.push(id)
    if @active is some(active) { @used.push(active) }
  }
}

fn Model.close(edit self, id: WindowId) -> List<WindowId> {
  closed = @order().filter(other => @chain(other).has(id))
  heir = if closed.any(other => other == @active) { @windows[id].owner } else { @active }
  @windows.retain((other, _) => not closed.has(other))
  @pile.retain(other => not closed.has(other))
  @used.retain(other => not closed.has(other))
  @hand_over(heir)
  closed
}

type Layer = Int where -1 <= it <= 1

// A u8 picks one of the open windows.
type Step =
  | open(Layer, Blocks)
  | open_owned(u8, Layer, Blocks)
  | open_palette(u8)
  | activate(u8)
  | close(u8)
  | minimize(u8)

fn Model.pick(self, pick: u8) -> WindowId? {
  if @pile.is_empty() { none } else { @pile[Int(pick) % @pile.size] }
}

fn open_in_both(edit desktop: Desktop, edit model: Model, declared: Declared) {
  Declared { owner, layer, blocks } = declared
  model.open(desktop.open(Extent(9, 9), owner: owner, layer: layer, blocks: blocks), declared)
}

fn minimize_in_both(edit desktop: Desktop, edit model: Model, id: WindowId) {
  if model.dialog_in_the_way(id) is some(dialog) {
    before = copy desktop
    expect desktop.minimize(id) fails DialogInTheWay { id, dialog }
    expect desktop.layout() == before.layout()
  } else {
    expect desktop.minimize(id) == model.minimize(id)
  }
}

// These don't go by the model, so that they'd catch a mistake that it shares.
fn expect_nothing_stranded(desktop: Desktop) {
  layout = desktop.layout()
  showing = layout.windows.map(window => window.id)
  expect (layout.active is none) == showing.is_empty()
  if layout.active is some(id) { expect showing.has(id) and desktop.blocker(id) is none }
  for window in layout.windows {
    if window.owner is some(owner) { expect showing.has(owner) }
    if desktop.blocker(window.id) is some(dialog) { expect showing.has(dialog) }
  }
}

test "the order and the active window agree with the model" (steps: List<Step>) { play(steps) }

// Minimizing is rare among the other steps, and a dialog soon gets in its way.
test "they agree when many windows are minimized" (rounds: List<(u8, u8, Step)>) {
  var steps = List<Step>()
  for (owner, away, step) in rounds.first_items(12) {
    steps.extend([:open_palette(owner), :minimize(away), step])
  }

  play(steps)
}

fn play(steps: [Step]) {
  var desktop = Desktop([Display(1, Rect(0, 0, 800, 600))]), model = Model {}
  plain = Declared { owner: none, layer: 0, blocks: :nothing }
  for _ in 0..3 { open_in_both(edit desktop, edit model, plain) }

  for step in steps {
    match step {
      :open(layer, blocks) =>
        open_in_both(edit desktop, edit model, Declared { owner: none, layer, blocks })
      :open_owned(pick, layer, blocks) =>
        open_in_both(edit desktop, edit model, Declared { owner: model.pick(pick), layer, blocks })
      :open_palette(pick) =>
        open_in_both(edit desktop, edit model, Declared { ..plain, owner: model.pick(pick) })
      :activate(pick) => if model.pick(pick) is some(id) {
        model.activate(id)
        expect desktop.activate(id) == model.receiver(id)
      }
      :close(pick) => if model.pick(pick) is some(id) {
        expect desktop.close(id) == model.close(id)
      }
      :minimize(pick) => if model.pick(pick) is some(id) {
        minimize_in_both(edit desktop, edit model, id)
      }
    }

    expect_nothing_stranded(desktop)
    layout = desktop.layout()
    expect layout.windows.map(window => window.id) == model.layout()
    expect layout.active == model.active

    // Every window is centered, so they're all at this point.
    expect desktop.window_at(Point(400, 300))?.id == model.layout().last()
    expect desktop.families() == model.families()
    for id in model.pile {
      window = desktop.window(id)
      expect layout.windows.has(window) == model.shows(id)
      expect window.visibility == model.visibility(id)
      expect window.owner == model.windows[window.id].owner
      expect window.layer == model.layer(window.id)
      expect (desktop.blocker(window.id) else window.id) == model.receiver(window.id)
    }
  }
}
