// Gives the keys back to the workbench. A logger is watching the match, so a button that kept the
// focus would swallow the next event that they typed.
import browser
import widgets/dialog

// The latest KeyArea. Once it has left the screen, focusing it does nothing.
var area: HTMLElement? = none

// The part of a screen that the keys go back to.
pub view KeyArea(children: view(), ...div) {
  <div tabindex="-1" on.mount={@area = element} ...>children()</div>
}

pub fn give_back() {
  // To focus a field would bring up a phone's keyboard, and scroll away from the list.
  if @area is some(element) { element.focus(prevent_scroll: true) }
}

// A button that doesn't keep the keys. It gives them back before it acts, because a dialog returns
// the focus to where it was, however it closes.
pub view AsideButton(on.press, children: view(), ...button) {
  <button
    on.click={
      give_back()
      on.press()
    }
    ...
  >
    children()
  </button>
}

// Asks as `dialog.confirm` does, and leaves the keys with the workbench whatever the answer is.
pub fn confirm(
  question: Str,
  detail: Str = "",
  accept: Str,
  decline: Str? = none,
  is_destructive: Bool = false,
) -> Bool {
  give_back()
  await dialog.confirm(
    question,
    detail,
    accept: accept,
    decline: decline,
    is_destructive: is_destructive,
  )
}
