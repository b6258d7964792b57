import widgets/dialog { Dialog }
import widgets/shortcuts
import ./commands
import ./play

pub view Help() {
  <Dialog aria-label="How the hill works" on.close={commands.run(:help)}>
    <div class="stack">
      // The focus starts here, or a phone would scroll down to the switch.
      <h2 tabindex="-1" autofocus>"How the hill works"</h2>
      <p>
        "Springs release drops, and each basin fills until it spills over its lowest lip. "
        "Neighbors that both reach the lip between them become a lake, and part again if it drains. "
        "Every spillway keeps a stain of the drops that have crossed it."
      </p>
      <p>
        "Notch a rim to draw a stream that way, or raise one to turn it aside. Hold the tool down to go further. "
        "Drag a spring to move it, and tap it to change its color. There's nothing to win."
      </p>
      <p>
        "Undo, or Z with or without Ctrl or Cmd, takes back the last press that changed a rim or a spring. "
        "A pool that has sunk beside those rims is refilled from the sea, if enough of its colors have run off the hill. "
        "There's one step, and no redo."
      </p>
      <p>
        "Point at a basin to see its route: the way that drops there would take to the sea, once every pool on the way had filled. "
        "Its lakes are hatched, and its room is how many drops that would take. "
        "Streams shows each spring's route. "
        "While a tool is on a rim, a dotted line shows where its next stroke would turn a route. "
        "Spillways grow, and that can turn a route later."
      </p>
      <label>
        <input
          type="checkbox"
          role="switch"
          checked={play.world.grows_crust}
          on.change={play.set_crust(checked)}
        />
        "Running water slowly builds up its spillways"
      </label>
      <shortcuts.Sheet class="wide-only" commands={commands.all}/>
      <p class="muted wide-only">
        "On the hill, the arrow keys move the view, and + and - zoom. "
        "With Shift, the arrows move a crosshair, and Space presses the tool there."
      </p>
      <button class="primary" on.click={commands.run(:help)}>"Back to the hill"</button>
    </div>
  </Dialog>
}
