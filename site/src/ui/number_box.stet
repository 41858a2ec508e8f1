// Where a player types the number of a Wild Field, to play it again.
import ../rules/wild
import ./session

pub view NumberBox() {
  // It's kept as text, so that whatever is refused stays as it was typed.
  var typed = ""
  var is_refused = false

  fn play() {
    if wild.parse_number(@typed) is some(number) { return session.start_wild(number) }
    @is_refused = true
    Window.scroll_into_view("number-box")
  }

  <form id="number-box" on.submit={play()}>
    <label>
      "Wild Field number"
      <input
        inputmode="numeric"
        enterkeyhint="go"
        autocomplete="off"
        aria-invalid={@is_refused}
        aria-describedby={if @is_refused { "number-refusal" } else { none }}
        value={edit @typed}
        on.input={@is_refused = false}
      />
    </label>
    <button>"Play this number"</button>
    if @is_refused {
      <p id="number-refusal" role="alert">"Type a number from 0 to 999999."</p>
    }
  </form>
}
