// Which windows a drag moves, and where to. drag.stet has the geometry.
part of winstack

// Returns the floating windows that this one owns, directly or through other floating ones.
fn Desktop.followers_of(self, id: WindowId) -> Set<WindowId> {
  proved require @is_open(id)
  claim every entry in @stack.entries { @follows_by_rule(entry, id, result) }
  claim every follower in result { @stack.owns(id, follower) }

  // A window is in front of its owner, so one pass over those in front of this one finds them all.
  position = @stack.entries.find_last_where(entry => entry.id == id) else never
  var followers = Set<WindowId>()
  proof stack.owners_come_first(@stack)
  for at in position + 1..@stack.entries.size {
    invariant every follower in followers {
      any back in position + 1..at {
        @stack.entries[back].id == follower and @stack.entries[back].lineage.has(id)
      }
    }

    invariant every back in 0..at { @follows_by_rule(@stack.entries[back], id, followers) }

    entry = @stack.entries[at]
    if entry.owner() is some(owner)
        and (owner == id or followers.has(owner))
        and @resting_placement(entry.id).tiling() is none {
      followers.add(entry.id)
    }
  }

  followers
}

// Cancels a drag of any of these windows. A drag of another goes on without them.
fn leave_drag(edit under_way: Drag?, ids: [WindowId]) {
  claim has_left_drag(under_way, ids, old under_way)

  if under_way is some(drag) and ids.has(drag.window) { under_way = none }
  if edit under_way is some(drag) {
    for id in ids { _ = drag.followers.swap_remove(id) }
  }
}

// Returns where the drag has moved the dragged window or a follower.
inline fn Desktop.moved_placement(self, drag: Drag, entry: stack.Entry) -> Placement {
  proved require @is_open(entry.id) and @is_open(drag.window)

  dragged = @dragged_placement(drag)
  if entry.id == drag.window { return dragged }
  drag.follower_placement(
    @resting_placement(entry.id),
    entry.blocks,
    dragged,
    @connected,
    @title_bar,
  )
}

inline fn Desktop.dragged_placement(self, drag: Drag) -> Placement {
  proved require @is_open(drag.window)

  drag.dragged_placement(@resting_placement(drag.window), @connected, @title_bar)
}
