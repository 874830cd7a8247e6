// What the viewer has chosen to see and to brush with. None of it is saved.
import ../world { Brush }

pub var brush = Brush.sowing
pub var shows_map = false

// The day that the map is asked for, which is none for today.
pub var past_day: Size? = none

pub fn switch_brush() {
  @brush = if @brush == :sowing { :silting } else { :sowing }
}

pub fn toggle_map() { (@shows_map, @past_day) = (not @shows_map, none) }

pub fn look_back(day: Size?) { @past_day = day }

// Silting can't be undone, so it isn't carried over to another plain.
pub fn reset_for_another_plain() { (@brush, @past_day) = (:sowing, none) }
