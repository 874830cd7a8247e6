// The page: the floodplain, with its panels laid over it.

// A panic would cost the viewer the whole plain, so every index, sum and range has to be proved, in
// all the modules that this one leads to.
must only panic explicitly

import worker
import widgets/dialog { ConfirmDialog }
import widgets/toasts { ToastList }
import widgets/tooltips { Tooltips }
import ./helper
import ./page/almanac { Almanac }
import ./page/atlas { Atlas }
import ./page/card { Card }
import ./page/commands
import ./page/controls
import ./page/display
import ./page/guide { Guide }
import ./page/keeper
import ./page/plain { Plain }
import ./page/readout
import ./page/timeline { Timeline }
import ./page/toolbar { Toolbar }
import ./shelf
import ./tabs

// Only Delete removes a plain, and it asks first. `write` removes nothing, and the last three only
// use the locks, which count as storage.
claim before shelf.delete(_) { dialog.confirm returned true }

claim never uses Storage.set_file except [
  shelf.write,
  shelf.delete,
  tabs.queue_up,
  tabs.hold,
  tabs.Turn.holder_of,
]

// A worker may never answer, so nothing waits for one but the function that can do without it.
claim never uses worker.Workers except [helper.run]

view Page() {
  <main class="dark" on.keydown={commands.press(event)}>
    <Plain/>
    if readout.latest_census is some(census) {
      <Almanac
        census={census}
        is_folded={commands.is_almanac_folded}
        on.fold={commands.run(:fold)}
      />
      <Toolbar/>
      if controls.shows_map { <Timeline today={census.now.day}/> }
      if readout.portrait is some(portrait) {
        <Card portrait={portrait} on.close={commands.run(:stop_following)}/>
      } else if controls.brush == :silting and not controls.shows_map {
        <p class="panel hint silting">
          "Tap or drag to silt up a channel. The mud settles by day."
        </p>
      } else if census.now.day < 3 and not readout.has_sown and not controls.shows_map {
        <p class="panel hint">"Tap or drag to sow sweet grass. The hippos come for it at dusk."</p>
      }
    }
    if display.gpu_state == :missing {
      <p class="panel" role="alert">"This page needs a browser with WebGPU."</p>
    } else if display.gpu_state == :away {
      <p class="panel" role="alert">"Waiting for the GPU. Your floodplain is still here."</p>
    } else if tabs.is_ousted and keeper.open_number is some(number) {
      <div class="panel ousted" role="alert">
        <p>"This floodplain has been opened in another tab, so it has stopped here."</p>
        <button class="primary" on.click={keeper.attend(:move_to(number))}>
          "Take it back from its latest save"
        </button>
      </div>
    }
    if keeper.trouble is some(trouble) {
      <p class="panel unsaved" role="alert">
        <b>"This floodplain can't be saved. "</b>"{trouble.reason} The page will keep trying."
      </p>
    }
    if commands.shows_atlas { <Atlas on.close={commands.run(:atlas)}/> }
    if commands.shows_guide { <Guide on.close={commands.run(:help)}/> }
    <ConfirmDialog/>
    <ToastList/>
    <Tooltips/>
  </main>
}
