// The lemmas that the proofs about a Desktop use. None of this runs.
part of winstack

// Short of the threshold, every window shows as it did before the drag.
proof fn holding_moves_nothing(was: Desktop, now: Desktop, point: Point) {
  require was.drag is none, now.drag?.pointer is none
  require identical(now.stack, was.stack), identical(now.placements, was.placements)
  require now.connected == was.connected, now.title_bar == was.title_bar
  claim every entry in now.stack.entries { now.describe(entry) == was.describe(entry) }
  claim now.window_at(point) == was.window_at(point)

  prove every entry in now.stack.entries { now.placement_now(entry) == was.placement_now(entry) }
  prove now.showing_windows() == was.showing_windows()
}

// Skipping the hidden windows in a search finds the same one as leaving them out first.
proof fn search_skips_hidden(desktop: Desktop, entries: [stack.Entry], point: Point) {
  require every entry in entries { desktop.is_open(entry.id) }
  claim entries
      .filter(each => desktop.stack.shows(each))
      .last_where(each => desktop.spot_now(each).rect.has(point))
    == entries.last_where(
      each => desktop.spot_now(each).rect.has(point) and desktop.stack.shows(each)
    )

  if entries.size > 0 {
    (behind, front) = (entries[..entries.size - 1], entries[entries.size - 1])
    search_skips_hidden(desktop, behind, point)
  }
}

proof fn search_finds_the_window(
  desktop: Desktop,
  entries: [stack.Entry],
  windows: [Window],
  point: Point,
) {
  require every entry in entries { desktop.is_open(entry.id) }
  require windows.size == entries.size
  require every at, entry in entries { windows[at] == desktop.describe(entry) }
  claim if entries.last_where(each => desktop.spot_now(each).rect.has(point)) is some(hit) {
    windows.last_where(window => window.rect.has(point)) == desktop.describe(hit)
  } else {
    windows.last_where(window => window.rect.has(point)) is none
  }

  prove every at, entry in entries { windows[at].rect == desktop.spot_now(entry).rect }
}
