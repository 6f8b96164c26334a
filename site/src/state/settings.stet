// The "Light to dark" box. It's saved apart from the project, so it isn't a step for Undo.
import storage
import ../rules/lightness { Order }

live saved = storage.slot("light-to-dark", false)

pub live order: Order = if @saved.value { :light_to_dark } else { :as_found }

// This is the only code outside work.stet that app.stet allows to save, so keep it to the one line.
pub fn set_light_to_dark(is_on: Bool) { @saved.set(is_on) }
