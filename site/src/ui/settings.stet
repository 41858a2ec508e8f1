// The player's preferences, which the browser remembers.
import json { Json }
import storage

data Settings { has_sound: Bool = true, is_slow: Bool = false }
Settings is Json

live saved = storage.slot("settings", Settings {})

pub live has_sound = @saved.value.has_sound
pub live is_slow = @saved.value.is_slow

pub view Switches() {
  <div class="switches">
    <label>
      <input
        type="checkbox"
        role="switch"
        checked={@has_sound}
        on.change={@saved.change(it => it.has_sound = checked)}
      />
      "Sound"
    </label>
    <label>
      <input
        type="checkbox"
        role="switch"
        checked={@is_slow}
        on.change={@saved.change(it => it.is_slow = checked)}
      />
      "Slow tractor"
    </label>
  </div>
}
