// The buttons along the bottom of the window.
import icons { Icon }
import ../world { Speed }
import ./commands { Action }
import ./controls
import ./session

pub view Toolbar() {
  <div class="panel toolbar" role="group" aria-label="Controls">
    <Tool does={:pause} label={if session.pace.is_paused { "Go on" } else { "Pause" }}>
      <Icon name={if session.pace.is_paused { icons.play } else { icons.pause }}/>
    </Tool>
    <div class="segmented" role="group" aria-label="Speed">
      for speed in Speed.all {
        <button aria-pressed={session.pace.speed == speed} on.click={commands.run(:run(speed))}>
          "{speed.times}×"
        </button>
      }
    </div>
    <BrushSwitch/>
    <Tool does={:follow} label="Follow a hippo"><Icon name={icons.binoculars}/></Tool>
    <Tool does={:map} label={if controls.shows_map { "Hide the map" } else { "Show the map" }}>
      <Icon name={icons.map}/>
    </Tool>
    <Tool does={:picture} label="Save the picture"><Icon name={icons.image_down}/></Tool>
    <Tool does={:atlas} label="Atlas"><Icon name={icons.library_big}/></Tool>
    <Tool does={:start_over} label="New floodplain"><Icon name={icons.circle_plus}/></Tool>
    <Tool does={:help} label="Field guide"><Icon name={icons.book_open}/></Tool>
  </div>
}

// It names the brush that's on.
view BrushSwitch() {
  live is_silting = controls.brush == :silting

  <button
    class="ghost brush"
    class.silting={@is_silting}
    aria-live="polite"
    data-tip={if @is_silting { "Switch to sowing" } else { "Switch to silting" }}
    on.click={commands.run(:switch_brush)}
  >
    if @is_silting {
      <Icon name={icons.eraser}/>"Silting"
    } else {
      <Icon name={icons.sprout}/>"Sowing"
    }
  </button>
}

view Tool(does: Action, label: Str, children: view()) {
  <button class="ghost icon" aria-label={label} data-tip={label} on.click={commands.run(does)}>
    children()
  </button>
}
