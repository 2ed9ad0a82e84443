// The displays that windows can be on.
import ./geometry { Area, Point, Rect }

// The caller's own number for a display. It should be the same when the display is plugged back in.
pub type DisplayId = Int

pub type BadDisplays =
  | none_given
  | repeated_id(DisplayId)
  | too_far_out(DisplayId)
  | work_area_outside(DisplayId)

BadDisplays is Shown {
  fn text(self) -> Text {
    match self {
      :none_given => "there has to be at least one display"
      :repeated_id(id) => "two displays have the id {id}"
      :too_far_out(id) => "display {id} reaches more than 2^30 pixels from the origin"
      :work_area_outside(id) => "the work area of display {id} isn't within its bounds"
    }
  }
}

// The work area is what panels and docks leave free. Title bars and tiles are kept inside it.
pub type Display {
  pub readonly id: DisplayId,
  pub readonly bounds: Area,
  pub readonly work_area: Area,
}
  claim @bounds.contains(@work_area)

// Without a work area, windows may use the whole display.
pub fn Display.new(id: DisplayId, bounds: Rect, work_area: Rect? = none) -> Display
    fails BadDisplays {
  claim succeeds == (bounds.is_area() and bounds.contains(work_area else bounds))
  claim if succeeds {
    result.id == id and result.bounds == bounds and result.work_area == (work_area else bounds)
  }

  free = work_area else bounds
  if not bounds.is_area() { fail :too_far_out(id) }
  if not bounds.contains(free) { fail :work_area_outside(id) }
  Display { id, bounds, work_area: free }
}

// The first is the primary display.
pub type Displays { pub readonly all: List<Display> } where all.size > 0
  claim @all.all_distinct(display => display.id)

pub spec fn are_valid(displays: [Display]) -> Bool {
  displays.size > 0 and displays.all_distinct(display => display.id)
}

pub fn Displays.new(all: [Display]) -> Displays fails BadDisplays {
  claim succeeds == are_valid(all)
  claim if succeeds { result.all == all }

  if all.is_empty() { fail :none_given }
  for at, display in all {
    if all[..at].any(earlier => earlier.id == display.id) { fail :repeated_id(display.id) }
  }

  Displays { all }
}

// Returns the display with this id, or the primary one while that's missing.
pub fn Displays.stand_in_for(self, id: DisplayId) -> Display {
  claim @all.has(result)
  claim every display in @all {
    if display.id == id { result == display }
  }

  @all.first_where(display => display.id == id) else @all[0]
}

// Returns the display that has the point, or else the nearest one.
pub fn Displays.nearest(self, point: Point) -> Display {
  claim @all.has(result)

  @all.min_by(display => display.bounds.distance_to(point)) else never
}
