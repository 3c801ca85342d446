// Keeps the address up to date, and offers to copy it.
import browser
import icons { Icon }
import router
import widgets/toasts
import ../sharing { address_of }
import ../state

task follow_download {
  restart on state.current

  // Browsers limit how often the address may change, and a slider changes the download constantly.
  await sleep(300ms)
  if state.history.can_undo() or state.history.can_redo() {
    router.replace(address_of(state.current))
  }
}

// The address can't hold a form that has a mistake, nor anything that's been entered since.
task guard_unfinished_form {
  run while state.has_mistake

  await router.ask_before_leaving(
    "A field has a mistake, so your last changes will be lost. Leave?"
  )
}

task report_bad_link {
  if state.had_bad_link {
    toasts.show(
      "That link couldn't be read, so this is an example instead.",
      kind: :error,
      duration: 0s,
    )
  }
}

action copy_link() {
  skip if running

  router.replace(address_of(state.current))
  if await Clipboard.write(browser.window.location.href) {
    toasts.show("Copied a link to this download.", kind: :success)
  } else {
    toasts.show("This browser wouldn't copy it. The link is in the address bar.", kind: :error)
  }
}

pub view ShareButton() {
  <button disabled={state.has_mistake} on.click={copy_link()}>
    <Icon name={icons.link}/>"Copy link"
  </button>
}
