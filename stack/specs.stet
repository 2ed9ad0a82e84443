// The terms that the claims about a Stack use. None of this runs.
part of stack

// The other window is this one, or is owned by it, directly or through other windows.
pub spec fn Entry.is_or_owns(self, other: Entry) -> Bool {
  @lineage.size <= other.lineage.size
    and every i in 0..@lineage.size { @lineage[i] == other.lineage[i] }
}

// While any window shows, a showing one is active, and no dialog blocks it. Otherwise none is.
spec fn is_fit_to_be_active(id: WindowId?, entries: [Entry], minimized: Set<WindowId>) -> Bool {
  if id is none {
    every entry in entries { entry.is_hidden(minimized) }
  } else {
    any entry in entries {
      entry.id == id and not entry.is_hidden(minimized) and is_unblocked(entries, entry)
    }
  }
}

// No dialog is hidden while a window that it could block shows.
spec fn dialogs_hide_with_families(entries: [Entry], minimized: Set<WindowId>) -> Bool {
  every dialog in entries {
    every id in dialog.lineage {
      if dialog.blocks is not :nothing and minimized.has(id) {
        dialog.blocks is :family and id == dialog.family()
      }
    }
  }
}

pub spec fn owners_are_behind(entries: [Entry]) -> Bool {
  every front in 0..entries.size {
    every back in 0..front { not entries[front].is_or_owns(entries[back]) }
  }
}

pub spec fn owners_are_open(entries: [Entry]) -> Bool {
  every entry in entries {
    if entry.owner() is some(id) {
      id != entry.id and any owner in entries { owner.id == id and owner.is_or_owns(entry) }
    }
  }
}

// A lineage names just the window and its owners. So a claim that has only an owner's id can look
// for it in a lineage, and mean the same as `is_or_owns`.
pub spec fn lineages_agree(entries: [Entry]) -> Bool {
  every owner in entries {
    every entry in entries {
      if entry.lineage.has(owner.id) { owner.is_or_owns(entry) }
    }
  }
}

// The ids are those of the entries, in any order.
spec fn lists_all(ids: [WindowId], entries: [Entry]) -> Bool {
  every id in ids {
    any entry in entries { entry.id == id }
  } and every entry in entries { ids.has(entry.id) }
}

pub spec fn layers_ascend(entries: [Entry]) -> Bool {
  every front in 0..entries.size {
    every back in 0..front { entries[back].layer <= entries[front].layer }
  }
}

// A window that has just been added isn't in its layer yet, but those of other families are.
spec fn others_are_in_layers(family: WindowId, entries: [Entry]) -> Bool {
  every front in 0..entries.size {
    every back in 0..front {
      if entries[back].family() != family and entries[front].family() != family {
        entries[back].layer <= entries[front].layer
      }
    }
  }
}

spec fn layers_follow_owners(entries: [Entry]) -> Bool {
  every owner in entries {
    every entry in entries {
      if owner.is_or_owns(entry) { owner.layer <= entry.layer }
    }
  }
}

// Each dialog that would block this window has had its place taken by a newer one.
pub spec fn is_unblocked(entries: [Entry], window: Entry) -> Bool {
  every dialog in entries {
    if dialog.blocks is :everything and dialog.family() != window.family() {
      any newer in entries {
        Int(newer.id) > Int(dialog.id) and newer.blocks is :everything
      }
    } else if dialog.blocks_family(window.family()) and not dialog.is_or_owns(window) {
      any newer in entries {
        Int(newer.id) > Int(dialog.id) and newer.blocks_family(window.family())
      }
    } else {
      true
    }
  }
}

// The family is in front of every other window of the same layer, no window was lost or changed,
// and the windows outside the family are in the order that they had.
pub spec fn family_came_forward(family: WindowId, was: [Entry], now: [Entry]) -> Bool {
  is_permutation(now, was) and every front in 0..now.size {
    every back in 0..front {
      if now[front].family() != family {
        if now[back].family() == family {
          now[back].layer < now[front].layer
        } else {
          appears_before(was, now[back], now[front])
        }
      }
    }
  }
}

// The window is active, and its family was raised.
pub spec fn Stack.has_activated(self, id: WindowId, was: [Entry]) -> Bool {
  @active() == id and any entry in @entries {
    entry.id == id and family_came_forward(entry.family(), was, @entries)
  }
}

// The windows outside these two families are in the order that they had, and each is behind the
// families' windows of the same layer.
pub spec fn others_stayed_behind(
  first: WindowId,
  second: WindowId,
  was: [Entry],
  now: [Entry],
) -> Bool {
  every front in 0..now.size {
    every back in 0..front {
      if now[front].family() != first and now[front].family() != second {
        if now[back].family() == first or now[back].family() == second {
          now[back].layer < now[front].layer
        } else {
          appears_before(was, now[back], now[front])
        }
      }
    }
  }
}

// Only this window's family came forward, and then that of any dialog that blocks it.
pub spec fn Stack.has_raised_with_blocker(self, id: WindowId, was: Stack) -> Bool {
  any entry in @entries {
    entry.id == id and any active in @entries {
      @active() == active.id
        and (active == entry or not is_unblocked(@entries, entry))
        and others_stayed_behind(entry.family(), active.family(), was.entries, @entries)
    }
  }
}

// A new window that's no dialog stays hidden with its owner, and then no other window's place in
// the order changes. Any other shows, with its owners, and is raised.
pub spec fn Stack.has_presented(self, entry: Entry, was: Stack) -> Bool {
  if entry.blocks is :nothing and not was.shows(entry) {
    @minimized == was.minimized
      and @active_id == was.active_id
      and @raised == was.raised
      and keeps_order(was.entries, @entries, entry)
  } else {
    @has_brought_back(entry, was) and @has_raised_with_blocker(entry.id, was)
  }
}

// Apart from the one that was added, the windows are in the order that they had.
spec fn keeps_order(was: [Entry], now: [Entry], added: Entry) -> Bool {
  every front in 0..now.size {
    every back in 0..front {
      if now[front] != added and now[back] != added { appears_before(was, now[back], now[front]) }
    }
  }
}

spec fn layers_keep_order(was: [Entry], now: [Entry]) -> Bool {
  every front in 0..now.size {
    every back in 0..front {
      now[back].layer < now[front].layer or appears_before(was, now[back], now[front])
    }
  }
}

// This window and its owners aren't minimized, and every other window is as it was.
pub spec fn Stack.has_brought_back(self, entry: Entry, was: Stack) -> Bool {
  every id: WindowId {
    @minimized.has(id) == (was.minimized.has(id) and not entry.lineage.has(id))
  }
}

// The window is open, and any dialog that it is or owns would go along with all that it blocks.
pub spec fn Stack.can_minimize(self, id: WindowId) -> Bool {
  @is_open(id) and every dialog in @entries {
    if dialog.blocks is not :nothing and dialog.lineage.has(id) {
      dialog.blocks is :family and dialog.lineage[0] == id
    }
  }
}

// The showing windows that this one is or owns, from back to front.
pub spec fn Stack.showing_under(self, id: WindowId) -> [WindowId] {
  @entries.filter(entry => entry.lineage.has(id) and @shows(entry)).map(entry => entry.id)
}

// If the active window was hidden along with `top`, the owner of `top` takes over, unless a dialog
// blocks it.
pub spec fn Stack.has_passed_to_owner(self, top: Entry, was: Stack) -> Bool {
  lost_active = any entry in was.entries { was.active() == entry.id and entry.lineage.has(top.id) }
  every entry in @entries {
    if lost_active and top.owner() == entry.id and is_unblocked(@entries, entry) {
      @active() == entry.id
    }
  }
}

// Just this window was minimized. The order and the active window only changed if that was hidden,
// and then only the family that took over came forward.
pub spec fn Stack.has_minimized(self, id: WindowId, was: Stack) -> Bool {
  lost_active = any entry in was.entries { was.active() == entry.id and entry.lineage.has(id) }
  every other: WindowId {
    @minimized.has(other) == (other == id or was.minimized.has(other))
  }
    and if lost_active and @active() is some(heir) {
      @has_activated(heir, was.entries)
    } else {
      @entries == was.entries and (lost_active or @active() == was.active())
    }
}

// Just this window and what it owns are gone, and only the active window's family came forward.
pub spec fn Stack.has_closed(self, top: Entry, was: Stack) -> Bool {
  left = was.entries.filter(entry => not top.is_or_owns(entry))
  if @active() is some(id) { @has_activated(id, left) } else { @entries == left }
}

// The ids are just those of this window and what it owns, and the other entries are left.
spec fn is_split(was: [Entry], top: Entry, closed: [WindowId], left: [Entry]) -> Bool {
  every entry in was {
    closed.has(entry.id) == top.is_or_owns(entry) and left.has(entry) != top.is_or_owns(entry)
  }
    and every entry in left { was.has(entry) }
    and every id in closed {
      any entry in was { entry.id == id }
    }
}

// No window that's still open has been minimized or brought back.
pub spec fn Stack.hides_the_same(self, was: Stack) -> Bool {
  every entry in @entries {
    every id in entry.lineage { @minimized.has(id) == was.minimized.has(id) }
  }
}

// The active window stays so if it's still open. If it closed along with `top`, the owner of `top`
// takes over. Either way, a dialog may block it.
pub spec fn Stack.has_passed_activation(self, top: Entry, was: Stack) -> Bool {
  lost_active = any entry in was.entries { was.active() == entry.id and top.is_or_owns(entry) }
  heir = if lost_active { top.owner() } else { was.active() }
  every entry in @entries {
    if heir == entry.id and is_unblocked(@entries, entry) { @active() == entry.id }
  }
}

// The window is new, and is as it was declared, apart from being lifted to its owner's layer. No
// other window was added, lost or changed.
pub spec fn Stack.has_opened(
  self,
  id: WindowId,
  owner: WindowId?,
  layer: Int,
  blocks: Blocks,
  was: Stack,
) -> Bool {
  Int(id) == was.next_id and any entry in @entries {
    entry.id == id
      and is_permutation(@entries, was.entries + [entry])
      and is_as_declared(entry, owner, layer, blocks, was.entries)
  }
}

spec fn is_as_declared(
  entry: Entry,
  owner: WindowId?,
  layer: Int,
  blocks: Blocks,
  others: [Entry],
) -> Bool {
  entry.owner() == owner
    and entry.blocks == blocks
    and if owner is none {
      entry.lineage == [entry.id] and entry.layer == layer
    } else {
      any parent in others {
        parent.id == owner
          and entry.lineage == parent.lineage + [entry.id]
          and entry.layer == max(layer, parent.layer)
      }
    }
}

// The window is new, and fits in with its owners.
spec fn Stack.can_add(self, entry: Entry) -> Bool {
  all = @entries + [entry]
  owners_are_open(all)
    and lineages_agree(all)
    and owners_are_behind(all)
    and layers_follow_owners(all)
    and all.all_distinct(each => each.id)
    and Int(entry.id) < @next_id
    and every id in entry.lineage { Int(id) < @next_id }
}

pub spec fn Stack.is_open(self, id: WindowId) -> Bool {
  any entry in @entries { entry.id == id }
}

// The window is open, and the other owns it, directly or not.
pub spec fn Stack.owns(self, owner: WindowId, id: WindowId) -> Bool {
  id != owner and any entry in @entries { entry.id == id and entry.lineage.has(owner) }
}
