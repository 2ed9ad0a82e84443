// The order of the windows, and who owns whom. Nothing here knows where a window is on a display.

// Ids are given out in rising order, and never reused.
pub type WindowId = distinct Int

// The window has been closed, or was never opened here.
pub data UnknownWindow { id: WindowId }

UnknownWindow is Shown {
  fn text(self) -> Text { "window {Int(@id)} isn't open" }
}

pub type Entry {
  pub readonly id: WindowId,
  // Its family's root, each owner in between, and then the window itself.
  pub readonly lineage: List<WindowId>,
  pub readonly layer: Int,
} where lineage.size > 0
  claim @lineage[@lineage.size - 1] == @id

// A family is named by the one window in it that has no owner.
pub fn Entry.family(self) -> WindowId { @lineage[0] }

// Whether the other window is this one, or is owned by it, directly or through other windows.
pub fn Entry.leads(self, other: Entry) -> Bool {
  @lineage.size <= other.lineage.size
    and every i in 0..@lineage.size { @lineage[i] == other.lineage[i] }
}

// The entries go from back to front.
pub type Stack { pub readonly entries: List<Entry> = [], next_id: Int = 1 }
  // An owned window is above its owner, and a higher layer is above a lower one.
  claim owners_are_behind(@entries) and layers_ascend(@entries)
  claim @entries.all_distinct(entry => entry.id)
  claim every entry in @entries {
    Int(entry.id) < @next_id and every id in entry.lineage { Int(id) < @next_id }
  }

pub spec fn owners_are_behind(entries: [Entry]) -> Bool {
  every front in 0..entries.size {
    every back in 0..front { not entries[front].leads(entries[back]) }
  }
}

pub spec fn layers_ascend(entries: [Entry]) -> Bool {
  every front in 0..entries.size {
    every back in 0..front { entries[back].layer <= entries[front].layer }
  }
}

// The family is in front of every other window of the same layer, no window was lost or changed,
// and the windows outside the family are in the order that they had.
pub spec fn was_raised(family: WindowId, was: [Entry], now: [Entry]) -> Bool {
  is_permutation(now, was) and every front in 0..now.size {
    every back in 0..front {
      if now[front].family() != family {
        if now[back].family() == family {
          now[back].layer < now[front].layer
        } else {
          appears_before(was, now[back], now[front])
        }
      }
    }
  }
}

pub fn Stack.new() -> Stack { Stack {} }

pub fn Stack.get(self, id: WindowId) -> read Entry fails UnknownWindow {
  @entries.first_where(entry => entry.id == id) else fail UnknownWindow { id }
}

// Adds a window, and brings its family forward.
pub fn Stack.open(edit self, owner: WindowId?, layer: Int) -> WindowId fails UnknownWindow {
  id = WindowId(@next_id)
  var entry = Entry { id, lineage: [id], layer }
  if owner is some(owner_id) {
    above = @get(owner_id)
    entry.lineage = above.lineage + [id]
    entry.layer = max(layer, above.layer)
  }

  @next_id += 1
  @entries.push(entry)
  raise(edit @entries, entry.lineage)
  id
}

pub fn Stack.activate(edit self, id: WindowId) fails UnknownWindow {
  claim fails == not (old @entries).any(entry => entry.id == id)
  claim if succeeds {
    was_raised((old self).get(id).family(), old @entries, @entries)
  }

  target = @get(id)
  raise(edit @entries, target.lineage)
}

// Brings each window of a family to the front of its layer, with the branch that has this lineage
// foremost. Other families share none of the lineage, so the stable sort keeps their order. A
// window shares at least as much as its owner does, so it stays in front of it.
fn raise(edit entries: [Entry], lineage: [WindowId]) {
  proved require owners_are_behind(entries) and lineage.size > 0
  proved require every a in entries {
    every b in entries {
      if a.leads(b) { a.layer <= b.layer }
    }
  }

  claim is_permutation(entries, old entries)
  claim owners_are_behind(entries) and layers_ascend(entries)
  claim if layers_ascend(old entries) { was_raised(lineage[0], old entries, entries) }

  entries.sort_by(entry => (entry.layer, shared_depth(entry.lineage, lineage)))
}

// Counts the windows that two lineages begin with in common.
fn shared_depth(a: [WindowId], b: [WindowId]) -> Size {
  claim result <= a.size and result <= b.size
  claim every i in 0..result { a[i] == b[i] }
  claim result == a.size or result == b.size or a[result] != b[result]

  shorter = min(a.size, b.size)
  for i in 0..shorter {
    if a[i] != b[i] { return i }
  }

  shorter
}
