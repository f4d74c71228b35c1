// Ways to pass a suggestion on: a message to copy, and a sketch to print.
import icons { Icon }
import widgets/dialog
import widgets/toasts
import ../message { message }
import ../suggestion { Suggestion }

pub view Share(offered: Suggestion, day: Str) {
  var is_open = false
  live text = message(offered, day)

  action copy_message() {
    skip if running

    if await Clipboard.write(@text) {
      @is_open = false
      toasts.show("The message is copied.", kind: :success)
    } else {
      toasts.show(
        "This browser wouldn't copy it. Select the text and copy it yourself.",
        kind: :error,
      )
    }
  }

  <div class="row share">
    <button class="ghost" on.click={Window.print()}><Icon name={icons.printer}/>"Print"</button>
    <button class="primary" on.click={@is_open = true}>
      <Icon name={icons.mail}/>"Ask for this room"
    </button>
  </div>
  if @is_open {
    <dialog.Dialog aria-label="Ask for this room" on.close={@is_open = false}>
      <h2>"Ask for {offered.scene.room.name}"</h2>
      <p class="muted">
        "This page doesn't book rooms. Send this to the organizer, with the printed sketch."
      </p>
      <p class="message">{@text}</p>
      <footer>
        <button on.click={@is_open = false}>"Close"</button>
        <button class="primary" autofocus on.click={copy_message()}>"Copy the message"</button>
      </footer>
    </dialog.Dialog>
  }
}
