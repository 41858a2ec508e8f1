const time_to_notice = 1s

// A button that gives up the round and its maze. It can appear just as the player presses for a
// wall, so it does nothing until they've had time to see it.
pub view LeaveButton(children: view(), on.leave, ...button) {
  var is_ready = false

  task get_ready {
    await sleep(time_to_notice)
    @is_ready = true
  }

  <button aria-disabled={not @is_ready} on.click={if @is_ready { on.leave() }} ...>
    children()
  </button>
}
