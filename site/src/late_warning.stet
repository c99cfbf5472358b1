// The server answers with a warning if the kiln master's change would make a lot late. The form
// shows it, and sends it back with the next press to say that it has been read.
import calls { CallError }
import ../../share/codes
import ./forms { FormButtons }

// Returns the warning, or fails again with an error that isn't one.
pub fn warning_in(error: CallError) -> Text {
  if error.code != codes.makes_lots_late { fail error }
  error.message
}

pub view LateWarning(warning: Str) {
  if not warning.is_empty() { <p class="alert warning" role="alert">{warning}</p> }
}

pub fn save_label(warning: Str) -> Text {
  if warning.is_empty() { "Save" } else { "Save anyway" }
}

pub view SaveButtons(warning: Str, on.cancel) {
  <LateWarning warning={warning}/>
  <FormButtons accept={save_label(warning)} on.cancel={on.cancel()}/>
}
