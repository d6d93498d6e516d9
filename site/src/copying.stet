import widgets/toasts

// `what` names the text in the notice, as in "link".
pub fn copy_to_clipboard(text: Str, what: Str) {
  if await Clipboard.write(text) {
    toasts.show("Copied the {what}.", kind: :success)
  } else {
    toasts.show("Your browser wouldn't copy the {what}.", kind: :error)
  }
}
