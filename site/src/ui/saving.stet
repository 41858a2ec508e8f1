import browser
import icons { Icon }
import widgets/toasts
import ../draw/poster
import ../play/narration
import ./session

action save_maze() {
  skip if running

  // The player may start another round while the picture is being encoded.
  name = "{narration.name(session.round).lower_ascii().replace(" ", "-")}-maze.png"
  if await poster.paint(session.round).blob("image/png") is some(picture) {
    Files.download(File([picture], name, type: "image/png"))
  } else {
    toasts.show("This browser couldn't make the picture.", kind: :error)
  }
}

pub view SaveButton() {
  <button class="save" aria-busy={save_maze.running} on.click={save_maze()}>
    <Icon name={icons.download}/>"Save the maze"
  </button>
}
