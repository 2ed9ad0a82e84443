// A caller forwards a press as `begin_drag` and then `click`. The first raises a family, which can
// bring a covered dialog under the pointer. The click is still meant for the window that the user
// saw, so `take_hold` notes what it left in front, and `receive_click` looks past that once.
part of winstack

fn Desktop.is_on_title_bar(self, window: Window, point: Point) -> Bool {
  @title_bar.within(window.rect).has(point)
}

// Begins a drag of a window whose family has just been raised, and notes what's now in front.
fn Desktop.take_hold(edit self, window: Window, point: Point) {
  proved require @drag is none and @is_open(window.id) and @window(window.id) == window
  proved require window.visibility is :showing and window.rect.has(point)
  claim identical(self, Desktop { ..old self, drag: @drag })
  claim @drag is some(drag)
    and drag.window == window.id
    and drag.pointer is none
    and every entry in @stack.entries { @follows_by_rule(entry, window.id, drag.followers) }

  claim @clicked_at(point) == window

  prove @stack.entries.has(@stack.get(window.id)) and @stack.shows(@stack.get(window.id))
  prove @spot_now(@stack.get(window.id)).rect.has(point)
  prove @window_at(point) is not none
  @drag = Drag {
    window: window.id,
    followers: @followers_of(window.id),
    tiles_at_edges: not @ignores_edges.has(window.id),
    start_rect: window.rect,
    was_tiled: window.tile is not none,
    start: point,
    front_at_press: @window_at(point)?.id,
  }

  proof holding_moves_nothing(old self, self, point)
  prove @window(window.id) == window
}

// Returns the window that a click is meant for. That's the frontmost at its point, unless it's the
// click of the press that began the drag, and nothing has moved or come in front since.
fn Desktop.receive_click(edit self, point: Point) -> Window? {
  claim result == (old self).clicked_at(point)
  claim identical(self, Desktop { ..old self, drag: @drag }) and has_had_click(@drag, old @drag)

  front = @window_at(point)
  edit drag = @drag else return front

  // Only the first click can belong to the press, wherever it lands.
  noted = drag.front_at_press.take() else return front
  if drag.pointer is not none or point != drag.start or front?.id != noted { return front }
  @window(drag.window) catch _ { never }
}
