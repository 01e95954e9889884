// The button that copies a win's link.
import browser
import widgets/dialog
import widgets/toasts
import ./rules/harvests { Harvest }
import ./rules/link
import ./rules/run { Run }

// It's a port so that a test can refuse, as some browsers do.
pub port Copier {
  put(text: Text) within forever -> copied | refused
}

pub data BrowserClipboard {}

pub BrowserClipboard is Copier {
  fn put(self, text: Text) -> Copier.put {
    if await Clipboard.write(text) { :copied } else { :refused }
  }
}

pub view CopyLink(harvest: Harvest, won: Run) {
  var uncopied: Text? = none

  action copy_link() {
    skip if running

    address = "{window.origin}/#{link.write(harvest, won)}"
    if await Copier.put(address) is :copied {
      toasts.show("Link copied", kind: :success)
    } else {
      @uncopied = address
    }
  }

  <button on.click={copy_link()}>"Copy link"</button>

  // It goes with the replay, so that a toast never covers the Jump button.
  <toasts.ToastList/>
  if @uncopied is some(address) {
    <dialog.Dialog class="by-hand" aria-label="Copy the link" on.close={@uncopied = none}>
      <label>
        "This browser wouldn't copy the link, so here it is to copy by hand."
        <textarea readonly autofocus value={address} on.mount={element.select()}></textarea>
      </label>
      <button class="primary" on.click={@uncopied = none}>"Done"</button>
    </dialog.Dialog>
  }
}
