// Asks for a size, either for a new scene or for the one that's open.
import widgets/dialog { Dialog }
import ../rules/grid { Side, max_side }
import ../state/files
import ../state/work

pub view SizeDialog(keeps_art: Bool, on.close) {
  var width: Side? = work.project.scene.width
  var height: Side? = work.project.scene.height

  fn submit() {
    (some(columns), some(rows)) = (@width, @height) else return
    files.start_scene(columns, rows, keeps_art)
    on.close()
  }

  title = if keeps_art { "Resize the scene" } else { "New scene" }

  <Dialog aria-label={title} on.close={on.close()}>
    <h2>{title}</h2>
    <form on.submit={submit()}>
      <p class="note">
        "It can be up to {max_side} pixels a side."
        if keeps_art { " The top left corner stays where it is." }
      </p>
      <div class="row">
        <label>
          "Width" <input type="number" min="1" max={max_side} required value={edit @width}/>
        </label>
        <label>
          "Height" <input type="number" min="1" max={max_side} required value={edit @height}/>
        </label>
      </div>
      <footer>
        <button type="button" on.click={on.close()}>"Cancel"</button>
        <button class="primary">
          if keeps_art { "Resize" } else { "Start" }
        </button>
      </footer>
    </form>
  </Dialog>
}
