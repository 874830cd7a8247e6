// Saves a picture of what the page shows. It has to wait for a frame, which brings the world.
import ../picture { Caption }
import ../rules/calendar { Calendar }
import ../scene/chart { Symbol }
import ../world { World }
import ./controls
import ./display
import ./readout

// The name for the caption, while a picture is waiting.
var waiting: Text? = none

pub fn request(name: Str) { @waiting = name }

pub fn cancel() { @waiting = none }

pub fn print_if_requested(world: World) {
  name = @waiting.take() else return
  (canvas, past_day) = (picture.blank(), readout.mapped_day)
  display.draw(world, canvas, :print)
  date = if past_day is some(day) { Calendar { day } } else { world.wetland.now }
  legend =
    Symbol.all.filter(symbol => controls.shows_map and (symbol.is_on_past_maps or past_day is none))
  picture.download(canvas, Caption { name, date, legend })
}
