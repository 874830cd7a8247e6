// What the toolbar's buttons and the keyboard can do.
import extra/gestures
import widgets/shortcuts { Command, Listener }
import ../world { Speed }
import ./controls
import ./display
import ./keeper
import ./printer
import ./session

pub type Action =
  | pause
  | run(Speed)
  | dab
  | switch_brush
  | follow
  | stop_following
  | map
  | fold
  | atlas
  | picture
  | start_over
  | help

pub live all: List<Command<Action>> = [
  Command { id: :pause, label: "Pause or go on", keys: "p" },
  Command { id: :run(:ambling), label: "Watch a night", keys: "1" },
  Command { id: :run(:trotting), label: "Watch a season", keys: "2" },
  Command { id: :run(:galloping), label: "Watch the years", keys: "3" },
  Command { id: :dab, label: "Sow or silt at the ring, or in the middle", keys: "s" },
  Command { id: :switch_brush, label: "Switch between sowing and silting", keys: "x" },
  Command { id: :follow, label: "Follow the next hippo", keys: "f" },
  Command { id: :stop_following, label: "Stop following or aiming", keys: "escape" },
  Command { id: :map, label: "Show or hide the map", keys: "m" },
  Command { id: :fold, label: "Fold or unfold the almanac", keys: "l" },
  Command { id: :atlas, label: "Open the atlas", keys: "a" },
  Command { id: :picture, label: "Save the picture", keys: "d" },
  Command { id: :help, label: "Show this guide", keys: "?" },
]

pub var shows_guide = false
pub var shows_atlas = false
pub var is_almanac_folded = false
var listener = Listener()

pub fn run(chosen: Action) {
  match chosen {
    :pause => session.toggle_pause()
    :run(speed) => session.run_at(speed)
    :dab => session.order(:brush(:dab_at_aim))
    :switch_brush => controls.switch_brush()
    :follow => session.order(:follow_next)
    :stop_following => session.order(:stop_following)
    :map => controls.toggle_map()
    :fold => @is_almanac_folded = not @is_almanac_folded
    :atlas => toggle_atlas()
    :picture => printer.request(keeper.open_name())
    :start_over => keeper.attend(:start_new)
    :help => @shows_guide = not @shows_guide
  }
}

// The atlas shows each plain's save, so the open one's is brought up to date.
fn toggle_atlas() {
  @shows_atlas = not @shows_atlas
  if @shows_atlas {
    keeper.attend(:save_if_needed)
    keeper.relist()
  }
}

pub fn press(event: KeyEvent) {
  if @listener.press(event, @all) is some(chosen) { return run(chosen) }

  // The picture is the whole page, so these keys are meant for it even if a button has the focus.
  on_picture = KeyEvent { ..event, target_is_self: true }
  motion = gestures.key(on_picture, F64(display.window.x), F64(display.window.y)) else return
  session.order(:steer(motion))
}
