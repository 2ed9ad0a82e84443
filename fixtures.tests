// The displays that most tests use.
import ./display { Display }
import ./geometry { Rect }

// This one has a panel along its top.
pub fn laptop() -> Display { Display(1, Rect(0, 0, 1000, 600), Rect(0, 20, 1000, 580)) }

// This one is to the right of the laptop.
pub fn monitor() -> Display { Display(2, Rect(1000, 0, 2000, 1200)) }
