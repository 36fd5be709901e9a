// A button that takes a double click as one press. It's for anything that removes or splits, where
// the second click would act on whatever had taken the first one's place.
pub view OnceButton(children: view(), on.press, ...button) {
  <button on.click={if event.click_count > 1 { event.prevent_default() } else { on.press() }} ...>
    children()
  </button>
}
