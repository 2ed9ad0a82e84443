// The lemmas that the proofs about a Stack use. None of this runs.
part of stack

// Raising a new window's family and then a dialog's leaves the other families in their order.
proof fn raised_twice(
  was: [Entry],
  added: Entry,
  halfway: [Entry],
  second: WindowId,
  now: [Entry],
) {
  require family_came_forward(added.family(), was + [added], halfway),
    family_came_forward(second, halfway, now)
  require layers_ascend(now)
  claim others_stayed_behind(added.family(), second, was, now)
}

// Sorting one more window into its layer leaves the others in their order.
proof fn sorted_in(was: [Entry], added: Entry, now: [Entry]) {
  require layers_ascend(was), is_permutation(now, was + [added])
  require layers_keep_order(was + [added], now)
  claim keeps_order(was, now, added)
}

proof fn hidden_changes_no_activation(
  was: [Entry],
  added: Entry,
  now: [Entry],
  active: WindowId?,
  minimized: Set<WindowId>,
) {
  require is_permutation(now, was + [added]), added.blocks is :nothing, added.is_hidden(minimized)
  require is_fit_to_be_active(active, was, minimized)
  claim is_fit_to_be_active(active, now, minimized)

  prove every entry in now { entry == added or was.has(entry) }
}

// The next four are apart so that each search is short, even in a project that imports this one.
proof fn branch_and_rest_are_all(was: [Entry], top: Entry, closed: [WindowId], now: [Entry]) {
  require was.all_distinct(entry => entry.id)
  require closed == was.filter(entry => top.is_or_owns(entry)).map(entry => entry.id)
  require now == was.filter(entry => not top.is_or_owns(entry))
  claim is_split(was, top, closed, now)
  claim every entry in was {
    now.any(other => other.id == entry.id) != top.is_or_owns(entry)
  }
}

proof fn rest_stay_in_order(was: [Entry], top: Entry, now: [Entry]) {
  require was.all_distinct(entry => entry.id), layers_ascend(was), owners_are_behind(was)
  require now == was.filter(entry => not top.is_or_owns(entry))
  claim now.all_distinct(entry => entry.id) and layers_ascend(now) and owners_are_behind(now)
}

// A window goes whenever its owner does.
proof fn none_is_orphaned(was: [Entry], top: Entry, closed: [WindowId], now: [Entry]) {
  require owners_are_open(was), lineages_agree(was), is_split(was, top, closed, now)
  claim owners_are_open(now) and lineages_agree(now)
  claim every entry in now {
    every id in entry.lineage { not closed.has(id) }
  }
}

proof fn history_loses_the_same(
  was: [Entry],
  closed: [WindowId],
  now: [Entry],
  history_was: [WindowId],
  history: [WindowId],
) {
  require lists_all(history_was, was)
  require every entry in now { was.has(entry) and not closed.has(entry.id) }
  require every entry in was { now.has(entry) or closed.has(entry.id) }
  require every id: WindowId {
    history.has(id) == (history_was.has(id) and not closed.has(id))
  }

  claim lists_all(history, now)
}

// The showing windows in one's branch are those that the claims find by their lineages.
proof fn minimize_finds_what_shows(stack: Stack, top: Entry) {
  require stack.entries.has(top)

  spec ids = stack.showing_under(top.id)

  claim every entry in stack.entries {
    entry.is_in_branch(top) == entry.lineage.has(top.id)
      and top.is_or_owns(entry) == entry.lineage.has(top.id)
  }

  claim stack.entries
      .filter(entry => entry.is_in_branch(top) and stack.shows(entry))
      .map(entry => entry.id)
    == ids
  claim every entry in stack.entries {
    ids.has(entry.id) == (entry.lineage.has(top.id) and stack.shows(entry))
  }
}

// The active window shows, and so does the owner of any window that it is or is owned by.
proof fn heirs_show(stack: Stack, top: Entry) {
  require stack.entries.has(top)
  claim every active in stack.entries {
    if stack.active_id == active.id {
      stack.shows(active)
        and if top.is_or_owns(active) and top.owner() is some(id) {
          any owner in stack.entries {
            owner.id == id and stack.shows(owner) and not top.is_or_owns(owner)
          }
        } else {
          true
        }
    }
  }

  prove every owner in stack.entries {
    every entry in stack.entries {
      if owner.is_or_owns(entry) and stack.shows(entry) { stack.shows(owner) }
    }
  }
}

pub proof fn ownership_lasts(was: Stack, now: Stack, closed: [WindowId]) {
  require every entry in was.entries { now.entries.has(entry) or closed.has(entry.id) }
  claim every owner: WindowId {
    every id: WindowId {
      if was.owns(owner, id) and not closed.has(id) { now.owns(owner, id) }
    }
  }
}

// A window's owner is behind it, and its owner's owners are its own.
pub proof fn owners_come_first(stack: Stack) {
  claim every front, entry in stack.entries {
    every back, owner in stack.entries {
      if entry.owner() == owner.id {
        back < front and every id in owner.lineage { entry.lineage.has(id) }
      }
    }
  }
}

// Leaving out the hidden windows orphans none, because a window is hidden whenever its owner is.
pub proof fn showing_are_in_order(stack: Stack) {
  spec showing = stack.entries.filter(entry => stack.shows(entry))

  claim layers_ascend(showing)
  claim every entry in showing { stack.entries.has(entry) and stack.shows(entry) }
  claim every front, entry in showing {
    entry.owner() is none or any back in 0..front { showing[back].id == entry.owner() }
  }

  prove every owner in stack.entries {
    every entry in stack.entries {
      if owner.is_or_owns(entry) and stack.shows(entry) { stack.shows(owner) }
    }
  }
}

// A dialog is only hidden by its family's root, which can't be minimized if the dialog has to take
// the input of a showing window.
proof fn input_target_shows(entries: [Entry], minimized: Set<WindowId>, wanted: Entry) {
  require entries.all_distinct(entry => entry.id), dialogs_hide_with_families(entries, minimized)
  require lineages_agree(entries), entries.has(wanted)
  require not wanted.is_hidden(minimized), entries.size <= Size.max_items()
  claim not input_target(entries, wanted).is_hidden(minimized)
}

// Raising only reorders the entries, so a window is declared and blocked as it was.
pub proof fn raising_keeps_blocker(was: Stack, now: Stack, id: WindowId) {
  require is_permutation(now.entries, was.entries), was.is_open(id)
  claim now.get(id) == was.get(id) and now.blocker(id) == was.blocker(id)

  same_dialog_is_newest(was.entries, now.entries, was.get(id))
}

// The newest alert, and then the newest dialog of its family, are the same in any order.
proof fn same_dialog_is_newest(was: [Entry], now: [Entry], wanted: Entry) {
  require is_permutation(now, was), lineages_agree(was), lineages_agree(now), was.has(wanted)
  require was.all_distinct(entry => entry.id), now.all_distinct(entry => entry.id)

  // Stet infers these limits in this project, but not in one that imports it.
  require was.size <= Size.max_items(), now.size <= Size.max_items()
  claim input_target(now, wanted) == input_target(was, wanted)

  alerts_were = was.filter(entry => entry.blocks is :everything)
  alerts = now.filter(entry => entry.blocks is :everything)
  prove every entry in alerts { alerts_were.has(entry) }
  prove every entry in alerts_were { alerts.has(entry) }
  prove alerts.max_by(entry => Int(entry.id)) == alerts_were.max_by(entry => Int(entry.id))
  family = alerts.max_by(entry => Int(entry.id))?.family() else wanted.family()
  dialogs_were = was.filter(entry => entry.blocks_family(family))
  dialogs = now.filter(entry => entry.blocks_family(family))
  prove every entry in dialogs { dialogs_were.has(entry) }
  prove every entry in dialogs_were { dialogs.has(entry) }
  prove dialogs.max_by(entry => Int(entry.id)) == dialogs_were.max_by(entry => Int(entry.id))
}

proof fn unblocked_in_any_order(was: [Entry], now: [Entry], window: Entry) {
  require is_permutation(now, was)
  claim is_unblocked(now, window) == is_unblocked(was, window)
}
