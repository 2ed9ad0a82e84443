// The terms that the claims about a Desktop use. None of this runs.
part of winstack

internal spec fn Desktop.is_open(self, id: WindowId) -> Bool { @stack.is_open(id) }

// No display shows more of a window than this one. A tie goes to the one that it reports, and then
// to the first listed.
spec fn Desktop.shows_most(self, id: DisplayId, rect: Rect, reported: DisplayId) -> Bool {
  most = rect.overlap(@connected.stand_in_for(id).bounds)
  wins_ties = id == reported
    or (rect.overlap(@connected.stand_in_for(reported).bounds) < most
      and any at, shown in @connected.all {
        shown.id == id
          and every earlier in @connected.all[..at] { rect.overlap(earlier.bounds) < most }
      })

  wins_ties and every other in @connected.all { rect.overlap(other.bounds) <= most }
}

// The window floats with the size that was asked for, and in that very place if it's in reach
// there.
spec fn Desktop.is_put_at(self, id: WindowId, asked: Rect) -> Bool {
  now = @window(id) catch _ { return false }
  is_in_reach = any shown in @connected.all { @title_bar.is_reachable(asked, shown.work_area) }
  now.tile is none
    and now.rect.width == asked.width
    and now.rect.height == asked.height
    and (not is_in_reach or now.rect == asked)
}

// Whether the window is being dragged, or is following one that is.
internal spec fn Desktop.is_moved_by_drag(self, id: WindowId) -> Bool {
  @drag is some(drag) and (drag.window == id or drag.followers.has(id))
}

internal spec fn Desktop.owns(self, owner: WindowId, id: WindowId) -> Bool {
  @stack.owns(owner, id)
}

// The window is one of the followers just if it floats, and its owner is dragged or is a follower.
spec fn Desktop.follows_by_rule(
  self,
  entry: stack.Entry,
  dragged: WindowId,
  followers: Set<WindowId>,
) -> Bool {
  is_owner_moved = entry.owner() is some(owner) and (owner == dragged or followers.has(owner))
  followers.has(entry.id) == (is_owner_moved and @placements.get(entry.id)?.tiling() is none)
}

// With these two placements, the window floats as far from where it began as the dragged one is
// from where that began. If that was or is tiled, a blocking dialog is centered over it instead.
spec fn Desktop.has_followed(
  self,
  entry: stack.Entry,
  now: Placement,
  dragged: WindowId,
  dragged_now: Placement,
) -> Bool {
  began = @placements.get(entry.id)?.shown(@connected, @title_bar).rect else return false
  from = @placements.get(dragged)?.shown(@connected, @title_bar).rect else return false
  to = dragged_now.shown(@connected, @title_bar).rect
  has_tile = @placements.get(dragged)?.tiling() is not none or dragged_now.tiling() is not none
  now is :floating(spot)
    and if entry.blocks is not :nothing and has_tile {
      spot.is_centered(began, to, @connected, @title_bar)
    } else {
      spot.is_shifted(began, to.x - from.x, to.y - from.y, @connected, @title_bar)
    }
}

// A drop where the pointer already is takes the tile that `drop_preview` showed. With no preview,
// it leaves the window where it showed, and so does a release short of the threshold.
spec fn Desktop.has_dropped_window(self, drag: Drag, point: Point, was: Desktop) -> Bool {
  now = @placements.get(drag.window) else return false
  if drag.target(@connected, @drag_settings) is some(tiling) {
    return drag.pointer != point or now.tiling() == tiling
  }

  if drag.pointer == point or drag.is_short_of_threshold(point, @drag_settings) {
    was.is_open(drag.window) and now == was.dragged_placement(drag)
  } else {
    true
  }
}

// A release short of the threshold places no follower, and any other places them all, each with
// the size that it showed with.
spec fn Desktop.has_dropped_followers(self, drag: Drag, point: Point, was: Desktop) -> Bool {
  dropped = @placements.get(drag.window) else return false
  every entry in @stack.entries {
    if drag.followers.has(entry.id) {
      if drag.is_short_of_threshold(point, @drag_settings) {
        @placements.get(entry.id) == was.placements.get(entry.id)
      } else {
        @placements.get(entry.id) is some(now)
          and now.shown(@connected, @title_bar).rect.extent()
            == was.placements.get(entry.id)?.shown(@connected, @title_bar).rect.extent()
          and was.has_followed(entry, now, drag.window, dropped)
      }
    }
  }
}

// A click says which part of its window it's on, or else which dialog blocks that window.
spec fn Desktop.is_answer_to_click(self, answer: Click, point: Point) -> Bool {
  hit = @clicked_at(point) else return answer is :background
  blocker = @blocker(hit.id) catch _ { return false }
  if blocker is some(dialog) { return answer == :redirected(dialog) }
  answer == if @is_level_with_title_bar(hit, point) { :title_bar(hit.id) } else { :content(hit.id) }
}

// The frontmost window at a point, if the point is on its title bar.
spec fn Desktop.title_bar_at(self, point: Point) -> WindowId? {
  hit = try @window_at(point)
  if @is_level_with_title_bar(hit, point) { hit.id } else { none }
}

spec fn Desktop.is_level_with_title_bar(self, window: Window, point: Point) -> Bool {
  point.y < window.rect.y + @title_bar.height
}

// The window that the user saw at a point. That's the frontmost, unless it only came there as this
// same press took hold of a title bar.
spec fn Desktop.clicked_at(self, point: Point) -> Window? {
  front = try @window_at(point)
  if @drag is some(drag)
      and drag.start == point
      and drag.pointer is none
      and drag.front_at_press == front.id {
    return @window(drag.window) catch _ { none }
  }

  front
}

// Any drag goes on, and its press has had its click.
spec fn has_had_click(now: Drag?, was: Drag?) -> Bool {
  before = was else return now is none
  now is some(drag) and identical(drag, Drag { ..before, front_at_press: none })
}

// A drag of one of these windows is over. Any other goes on, and has lost just these as followers.
spec fn has_left_drag(now: Drag?, ids: [WindowId], was: Drag?) -> Bool {
  before = was else return now is none
  drag = now else return ids.has(before.window)
  not ids.has(before.window)
    and identical(drag, Drag { ..before, followers: drag.followers })
    and every id: WindowId {
      drag.followers.has(id) == (before.followers.has(id) and not ids.has(id))
    }
}

// Any drag goes on, and has gained just this follower, if there is one.
spec fn has_joined_drag(now: Drag?, added: WindowId?, was: Drag?) -> Bool {
  before = was else return now is none
  drag = now else return false
  identical(drag, Drag { ..before, followers: drag.followers }) and every id: WindowId {
    drag.followers.has(id) == (before.followers.has(id) or added == id)
  }
}

// Only this window's placement may have changed, and no drag moves it any more.
spec fn Desktop.has_moved_only(self, id: WindowId, was: Desktop) -> Bool {
  @stack == was.stack
    and @connected == was.connected
    and has_left_drag(@drag, [id], was.drag)
    and every other: WindowId {
      other == id or @placements.get(other) == was.placements.get(other)
    }
}

// A window that's tiled remembers how it last floated, and one that leaves its tile has that size
// if it fits. A window that a drag moves isn't placed anew until the drag is over.
internal spec fn Desktop.keeps_size_of(self, id: WindowId, was: Desktop) -> Bool {
  before = was.placements.get(id) else return true
  now = @placements.get(id) else return true
  if @is_moved_by_drag(id) { return now == before and @connected == was.connected }
  earlier = match before {
    :floating(_) => before.shown(was.connected, was.title_bar).rect
    :tiled(_, way_back) => way_back.rect
  }

  if now is :tiled(_, way_back) { return way_back.rect == earlier }
  shown = now.shown(@connected, @title_bar)
  if before.tiling() is not none and earlier.fits(shown.display.work_area) {
    shown.rect.extent() == earlier.extent()
  } else {
    true
  }
}

// A window that's just been tiled goes back exactly on the display that it reported. One that was
// already tiled goes back as it would have before.
spec fn Desktop.keeps_way_back_of(self, id: WindowId, was: Desktop) -> Bool {
  before = was.placements.get(id) else return true
  now = @placements.get(id) else return false
  :tiled(_, way_back) = now else return true
  if before is :tiled(_, earlier) { return way_back == earlier }
  shown = before.shown(was.connected, was.title_bar)
  @goes_back_to(id, shown.rect, shown.display)
}

// The window is tiled, and last floated with the size of this rectangle.
internal spec fn Desktop.remembers(self, id: WindowId, rect: Rect) -> Bool {
  @placements.get(id) is some(:tiled(_, way_back)) and way_back.rect.extent() == rect.extent()
}

// The window is tiled, and on this display it would be restored to this rectangle.
internal spec fn Desktop.goes_back_to(self, id: WindowId, rect: Rect, shown: Display) -> Bool {
  @placements.get(id) is some(:tiled(_, way_back)) and way_back.rect_on(shown, @title_bar) == rect
}

// The window floats with the size of this rectangle, apart from any drag of it that's under way.
internal spec fn Desktop.floats_with_size(self, id: WindowId, rect: Rect) -> Bool {
  @placements.get(id) is some(placed)
    and placed.tiling() is none
    and placed.shown(@connected, @title_bar).rect.extent() == rect.extent()
}

internal spec fn Desktop.was_put_on(self, id: WindowId, home: Display) -> Bool {
  @placements.get(id)?.home() == home.id
}
