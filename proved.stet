// The rules that span several calls. This file is only here for its proofs.
import ./display { are_valid }
import ./winstack { Desktop, Display, Tile, WindowId }

pub type WhileTiled = retile(Tile) | change_displays(List<Display>)

spec fn WhileTiled.is_valid(self) -> Bool {
  self is not :change_displays(displays) or are_valid(displays)
}

// Restoring a tiled window brings back its exact earlier size, if that fits where it ends up.
pub fn tile_then_restore(
  edit desktop: Desktop,
  id: WindowId,
  tile: Tile,
  events: [WhileTiled],
) -> Bool {
  claim if (old desktop).is_open(id) and events.all(event => event.is_valid()) { succeeds }
  claim if succeeds { result }

  earlier = desktop.window(id)
  if earlier.tile is not none or desktop.dragged() is not none { return true }
  desktop.tile(id, tile)
  for event in events {
    invariant desktop.remembers(id, earlier.rect)

    match event {
      :retile(next) => desktop.tile(id, next)
      :change_displays(displays) => desktop.set_displays(displays)
    }
  }

  desktop.restore(id)
  now = desktop.window(id)
  fits =
    desktop.displays().any(each => each.id == now.display and earlier.rect.fits(each.work_area))
  now.tile is none and (not fits or now.rect.extent() == earlier.rect.extent())
}

// Changing the displays, and changing them back, leaves the whole layout as it was.
pub fn unplug_then_replug(edit desktop: Desktop, meanwhile: [Display]) -> Bool {
  claim succeeds == are_valid(meanwhile)
  claim if succeeds { result }

  desktop.cancel_drag()
  (displays, layout) = (copy desktop.displays(), desktop.layout())
  desktop.set_displays(meanwhile)
  desktop.set_displays(displays)
  desktop.layout() == layout
}

// A window doesn't move if the display that it was put on is there before and after a change.
pub fn change_other_displays(edit desktop: Desktop, id: WindowId, displays: [Display]) -> Bool {
  claim succeeds == ((old desktop).is_open(id) and are_valid(displays))
  claim every kept in displays {
    if succeeds and (old desktop).displays().has(kept) and (old desktop).was_put_on(id, kept) {
      result
    }
  }

  desktop.cancel_drag()
  earlier = desktop.window(id)
  desktop.set_displays(displays)
  desktop.window(id) == earlier
}
