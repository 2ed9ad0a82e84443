// Where each window is. Its resting placement is the one that's stored. That's also its placement
// now, unless a drag is moving it.
part of winstack

inline fn Desktop.resting_placement(self, id: WindowId) -> Placement {
  proved require @is_open(id)

  @placements.get(id) else never
}

// Returns where a window would show if no drag were under way.
fn Desktop.resting_spot(self, id: WindowId) -> Spot {
  proved require @is_open(id)

  @resting_placement(id).shown(@connected, @title_bar)
}

// This is the resting placement, unless a drag is moving the window.
inline fn Desktop.placement_now(self, entry: stack.Entry) -> Placement {
  proved require @is_open(entry.id)

  var placement = @resting_placement(entry.id)
  if @drag is some(drag) and drag.moves(entry.id) { placement = @moved_placement(drag, entry) }
  placement
}

inline fn Desktop.spot_now(self, entry: stack.Entry) -> Spot {
  proved require @is_open(entry.id)

  @placement_now(entry).shown(@connected, @title_bar)
}

inline fn Desktop.describe(self, entry: stack.Entry) -> Window {
  proved require @is_open(entry.id)

  placement = @placement_now(entry)
  shown = placement.shown(@connected, @title_bar)
  Window {
    id: entry.id,
    rect: shown.rect,
    owner: entry.owner(),
    layer: entry.layer,
    display: shown.display.id,
    tile: placement.tiling()?.tile,
    visibility: @stack.visibility(entry),
  }
}

fn Desktop.showing_windows(self) -> List<Window> {
  claim result == @stack.entries.filter(entry => @stack.shows(entry)).map(entry => @describe(entry))

  if @stack.minimized.is_empty() { return @stack.entries.map(entry => @describe(entry)) }
  @stack.entries.filter(entry => @stack.shows(entry)).map(entry => @describe(entry))
}

// This ignores any drag under way, since a cancel puts the new window here.
fn Desktop.centered(self, extent: Extent, owner: WindowId?) -> Spot fails UnknownWindow {
  claim if succeeds and (owner else @active()) is some(id) {
    @shows_most(result.display.id, @resting_spot(id).rect, @resting_spot(id).display.id)
  }

  var shown = @connected.all[0], over = shown.work_area
  if (owner else @active()) is some(id) {
    _ = @stack.get(id)
    neighbor = @resting_spot(id)
    shown = neighbor.mostly_on(@connected)
    over = if owner is none { shown.work_area } else { neighbor.rect }
  }

  (x, y) = over.corner_to_center(extent)
  Spot { display: shown, rect: fit_inside(shown.work_area, x, y, extent) }
}

fn Desktop.set_placement(edit self, id: WindowId, placement: Placement) {
  proved require @is_open(id)

  leave_drag(edit @drag, [id])
  @placements[id] = placement
}

// This takes a Desktop's fields, since `close` is partway through a change.
fn forget(
  edit placements: Map<WindowId, Placement>,
  edit ignores_edges: Set<WindowId>,
  closed: [WindowId],
) {
  claim every id: WindowId {
    placements.get(id) == if closed.has(id) { none } else { (old placements).get(id) }
  }

  claim every id in ignores_edges { (old ignores_edges).has(id) and not closed.has(id) }

  for id in closed {
    _ = placements.swap_remove(id)
    _ = ignores_edges.swap_remove(id)
  }
}
