// The dialog that lists the plains.
import browser
import graphics { Frame }
import widgets/dialog { Dialog }
import ../catalog { Entry, Name, most_plains }
import ../glimpse { Glimpse }
import ../rules/census { Census }
import ../shelf
import ./display
import ./keeper
import ./readout

pub view Atlas(on.close) {
  live entries = keeper.catalog.entries

  fn choose(number: Size) {
    keeper.attend(:move_to(number))
    on.close()
  }

  <Dialog class="atlas" aria-label="The atlas" on.close={on.close()}>
    <header>
      <h2 tabindex="-1" autofocus>"The atlas"</h2>
      <small>"{@entries.size} of {most_plains} plains"</small>
    </header>
    if keeper.open_number is none {
      <p>"The open plain will join the atlas as soon as it can be saved."</p>
    }
    <ul tabindex="-1">
      for entry in @entries { <Plate entry={entry} on.choose={choose(entry.number)}/> }
    </ul>
    <footer><button class="primary" on.click={on.close()}>"Back to the hippos"</button></footer>
  </Dialog>
}

type Reading = under_way | sound(Census) | damaged

// One plain's row.
view Plate(entry: Entry, on.choose) {
  var reading = Reading.under_way
  var is_renaming = false
  var map: HTMLCanvasElement? = none
  live is_open = keeper.is_open(entry.number)

  fn stop_renaming() {
    @is_renaming = false
    Window.focus("rename-{entry.number}")
  }

  task read_save {
    restart on entry.number, display.gpu_state, if @is_open { keeper.saves_tried } else { 0 }

    found = await shelf.glimpse(entry.number) catch why {
      if why == :damaged { @reading = :damaged }
      return
    }

    @reading = :sound(found.census)
    if display.gpu_state == :ready and @map is some(canvas) { found.draw(Frame(canvas)) }
  }

  <li aria-current={if @is_open { "true" } else { none }}>
    <button class="plain plate" disabled={@reading == :damaged} on.click={on.choose()}>
      <canvas width="320" height="200" aria-hidden="true" on.mount={@map = element}></canvas>
      <span>
        <b>{entry.name()}</b>
        match @reading {
          :under_way => <small>"Reading…"</small>
          :sound(census) => <Facts
            census={if @is_open { readout.latest_census else census } else { census }}
          />
          :damaged => <span class="badge danger">"Damaged"</span>
        }
        if @is_open { <span class="badge primary">"Open"</span> }
      </span>
    </button>
    <div class="plate-tools">
      <Tool
        id="rename-{entry.number}"
        verb="Rename"
        entry={entry}
        disabled={@reading == :damaged}
        on.click={@is_renaming = not @is_renaming}
      />
      <Tool
        verb="Copy"
        entry={entry}
        disabled={@reading == :damaged and not @is_open}
        on.click={keeper.attend(:duplicate(entry.number))}
      />
      <Tool
        verb="Delete"
        entry={entry}
        disabled={entry.number == keeper.open_number}
        on.click={keeper.delete(entry)}
      />
    </div>
    if @is_renaming {
      <Renaming entry={entry} key={entry.number} on.close={stop_renaming()}/>
    }
  </li>
}

view Tool(verb: Str, entry: Entry, ...button) {
  <button class="ghost small" aria-label="{verb} {entry.name()}" ...>{verb}</button>
}

view Renaming(entry: Entry, on.close) {
  var draft: Name = Name.of(entry.name()) else ""

  <form
    on.submit={
      keeper.rename(entry.number, @draft)
      on.close()
    }
    on.keydown.escape.prevent={on.close()}
  >
    <input aria-label="New name" autofocus value={edit @draft}/>
    <button>"Save"</button>
  </form>
}

view Facts(census: Census) {
  <small>"Day {census.now.day + 1} · Year {census.now.year() + 1}"</small>
  <small>
    "{census.channel_area.with_commas()} m² of channels · {census.new_pools.with_noun("new pool", "new pools")}"
  </small>
}
