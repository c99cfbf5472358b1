// The server answers with a warning if the kiln master's change would make a lot late. The form
// shows it, and sends it back with the next press to say that it has been read. A form that can get
// one has a `late_warning`, makes its call through that, and is drawn by one of these views.
import calls { CallError }
import ../../share/codes
import ./forms { FormButtons, FormDialog }

pub helper late_warning(on.saved) {
  pub var text = ""

  // `call` is given the warning that's been accepted, which is blank at first.
  pub fn send<T>(call: fn(Str) -> T fails CallError) {
    _ = await call(@text) catch error {
      if error.code != codes.makes_lots_late { fail error }
      @text = error.message
      return
    }

    @text = ""
    on.saved()
  }

  pub fn clear() { @text = "" }
}

// An edit clears the warning, since that was about what the form held before. `buttons` is given
// the label for the one that saves.
pub view WarningForm(warning: late_warning, children: view(), buttons: view(Str), ...form) {
  <form on.input={warning.clear()} ...>
    children()
    if not warning.text.is_empty() { <p class="alert warning" role="alert">{warning.text}</p> }
    buttons(if warning.text.is_empty() { "Save" } else { "Save anyway" })
  </form>
}

pub view WarningDialog(
  title: Str,
  warning: late_warning,
  children: view(),
  on.close,
  ...WarningForm,
) {
  <FormDialog title={title} on.close={on.close()}>
    <WarningForm warning={warning} ...>
      children()
      view buttons(accept) { <FormButtons accept={accept} on.cancel={on.close()}/> }
    </WarningForm>
  </FormDialog>
}
