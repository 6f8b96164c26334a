// The suggested repaints. Choosing one previews it, and only then can it be applied.
import icons { Icon }
import ../rules/colors { Picture }
import ../search/report { Report }
import ../search/suggestion { Suggestion }
import ../state/advice { Choice }
import ./pixels { Pixels }

pub view Repaints(report: Report) {
  <section id="repaints" tabindex="-1">
    <h2>"Repaints" <small>"Choose one to preview it"</small></h2>
    <ul class="offers">
      if advice.full is some(suggestion) {
        <Offer choice={:full} suggestion={suggestion}/>
      }
      for position, suggestion in advice.small key position {
        <Offer choice={:small(position)} suggestion={suggestion}/>
      }
    </ul>
    if advice.is_searching {
      <p class="note">"Looking for repaints…"</p>
    } else if advice.small.is_empty() and advice.full is none {
      <p class="note">
        if report.flaws.is_empty() {
          "No small repaint was found that frees a slot."
        } else {
          "No repaint was found that helps. Try painting over the blinking pixels, or raising a limit."
        }
      </p>
    }
  </section>
}

view Offer(choice: Choice, suggestion: Suggestion) {
  is_open = advice.is_previewing(choice)

  <li class="offer" class.open={is_open} class.full={choice is :full}>
    <button
      class="plain"
      aria-expanded={is_open}
      on.click={if is_open { advice.dismiss() } else { advice.preview(choice) }}
    >
      <span class="change" aria-hidden="true">
        <Pixels picture={thumbnail(suggestion.repaint.before, suggestion)}/>
        <Icon name={icons.chevron_right}/>
        <Pixels picture={thumbnail(suggestion.repaint.after, suggestion)}/>
      </span>
      <span class="words">
        <strong>{title(suggestion)}</strong>
        <small>{extent(suggestion)}</small>
      </span>
    </button>
    if is_open { <Decision suggestion={suggestion}/> }
  </li>
}

view Decision(suggestion: Suggestion) {
  (before, after) = (suggestion.before, suggestion.after)

  fn cancel() {
    advice.dismiss()
    Window.focus("repaints")
  }

  <div class="decision">
    <dl>
      <dt>"Slots needed"</dt>
      <dd>"{before.slots_needed.with_commas()} → {after.slots_needed.with_commas()}"</dd>
      <dt>"Tiles that don’t fit"</dt>
      <dd>"{before.flaw_count.with_commas()} → {after.flaw_count.with_commas()}"</dd>
      if suggestion.order is :light_to_dark {
        <dt>"Palettes out of order"</dt>
        <dd>"{before.unordered_count} → {after.unordered_count}"</dd>
      }
    </dl>
    <div class="row">
      <ApplyButton/>
      <button class="ghost small" on.click={cancel()}>"Cancel"</button>
      <div class="segmented end" role="group" aria-label="Compare">
        <button class="small" aria-pressed={advice.shows_before} on.click={advice.compare(true)}>
          "Before"
        </button>
        <button
          class="small"
          aria-pressed={not advice.shows_before}
          on.click={advice.compare(false)}
        >
          "After"
        </button>
      </div>
    </div>
  </div>
}

// This is the only code that app.stet allows to apply a suggestion, so keep it to the one button.
view ApplyButton() {
  fn apply() {
    advice.apply_previewed()
    Window.focus("repaints")
  }

  <button class="primary small" on.click={apply()}>"Apply"</button>
}

// The whole scene for a full repaint, and otherwise the first cell that changes.
fn thumbnail(scene: Picture, suggestion: Suggestion) -> Picture {
  if suggestion.purpose is :mend_all { return scene }
  cell = suggestion.cells.first() else return scene
  suggestion.limits.block(scene, cell.x, cell.y)
}

fn title(suggestion: Suggestion) -> Text {
  (before, after) = (suggestion.before, suggestion.after)
  match suggestion.purpose {
    :mend_colors => "Mend a tile’s colors"
    :free_slot => "Free {(before.slots_needed - after.slots_needed).with_noun("slot", "slots")}"
    :order_palettes => "Put {(before.unordered_count - after.unordered_count).with_noun("more palette", "more palettes")} in order"
    :mend_all if after.flaw_count == 0 => "Make everything fit"
    :mend_all => "Make more of it fit"
  }
}

// A tile is given by its top left pixel, as the line under the canvas counts them.
fn extent(suggestion: Suggestion) -> Text {
  pixels = suggestion.repaint.pixel_count().with_noun("pixel", "pixels")
  [cell] = suggestion.cells else return "{pixels} in {suggestion.cells.size.with_commas()} tiles"
  corner = suggestion.limits.corner_of(cell)
  "{pixels} in 1 tile at {corner.x}, {corner.y}"
}
