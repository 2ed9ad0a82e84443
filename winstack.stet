// Decides the stacking, activation and placement of overlapping windows.

pub module

must only panic explicitly

import ./display
import ./geometry
import ./stack
import ./title_bar

pub type Area = geometry.Area

pub type Coordinate = geometry.Coordinate
pub type Length = geometry.Length
pub type Point = geometry.Point
pub type Extent = geometry.Extent
pub type Rect = geometry.Rect
pub type TitleBar = title_bar.TitleBar
pub type WindowId = stack.WindowId
pub type UnknownWindow = stack.UnknownWindow
pub type DisplayId = display.DisplayId
pub type Display = display.Display
pub type BadDisplays = display.BadDisplays
