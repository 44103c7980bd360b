// The ways to take a finished part of a release out of the page.
import browser
import icons { Icon }
import widgets/toasts

action copy_text(text: Text) {
  skip if running

  if await Clipboard.write(text) {
    toasts.show("Copied.", kind: :success)
  } else {
    toasts.show("This browser wouldn't copy it. Download it instead.", kind: :error)
  }
}

pub view ExportButtons(text: Text, file_name: Text) {
  <div class="row">
    <button on.click={copy_text(text)}><Icon name={icons.copy_icon}/>"Copy"</button>
    <button on.click={Window.print()}><Icon name={icons.printer}/>"Print"</button>
    <button class="primary" on.click={Files.download(File([text], file_name))}>
      <Icon name={icons.download}/>"Download"
    </button>
  </div>
}
