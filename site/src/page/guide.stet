// The dialog that says what to look for, and what the keys do.
import widgets/dialog { Dialog }
import widgets/shortcuts
import ./commands

pub view Guide(on.close) {
  <Dialog aria-label="A field guide" on.close={on.close()}>
    <h2 tabindex="-1" autofocus>"A field guide"</h2>
    <p>
      "Hippos lie in deep water by day, and walk out to graze at dusk. Each turns back when the "
      "night that's left only just covers its way home."
    </p>
    <p>
      "Their feet wear paths, and the paths flood. Swimming is quick, so a channel brings new grass "
      "within reach, and a busy fork becomes a pool to spend the day in."
    </p>
    <p>
      <b>"Tap or drag to sow sweet grass. "</b>
      "Try some that's too far away, and watch them get nearer each night. Scroll or pinch to zoom. "
      "To move about, drag with Shift or two fingers."
    </p>
    <p>
      <b>"Switch to silting to erase a channel, "</b>
      "with the Sowing button or X. The same brush then spreads mud, which puts the ground back as it "
      "began, so paths and new pools go too, and the lagoons stay. Mud that's spread at night waits "
      "for sunrise, when the hippos are home. It can't be undone, but they may wear the ground down "
      "again."
    </p>
    <p>
      "The arrow keys move about too, with a ring that shows where S will sow or silt. Press + or - to "
      "zoom, and 0 to see the whole plain."
    </p>
    <p>
      <b>"Every plain is kept in the atlas, "</b>
      "in this browser, and saves itself as you watch. No time passes on one that's put away. The "
      "atlas holds 12, which you can open, rename or delete, or copy to try another sowing. If two "
      "tabs open the same plain, the later one has it."
    </p>
    <p>
      <b>"Save the picture "</b>
      "to take the whole plain home, or the map if that's open, on the day that it shows. If the "
      "almanac in the corner is in the way, its arrow folds it to one line."
    </p>
    <shortcuts.Sheet commands={commands.all}/>
    <footer><button class="primary" on.click={on.close()}>"Back to the hippos"</button></footer>
  </Dialog>
}
