// Ahead of the Corn: a panel, and beside it the field.
import widgets/toasts
import ./ui/dashboard { Dashboard }
import ./ui/keys
import ./ui/luck { Luck, RandomLuck }
import ./ui/menu { Menu }
import ./ui/pointers
import ./ui/results { Results }
import ./ui/session
import ./ui/stage { Stage }

with Luck = RandomLuck {}

// Only a landing pointer is heard here. `pointers.watch` hears the rest, and says why.
view Page() {
  <main
    class="light phase-{session.name_of(session.phase)}"
    on.keydown={keys.key_down(event)}
    on.keyup={keys.key_up(event)}
    on.pointerdown={pointers.land(event)}
    on.mount={pointers.watch()}
  >
    <section class="panel">
      match session.phase {
        :choosing => <Menu/>
        :playing | :paused | :looking_back(_, _) => <Dashboard/>
        :over => <Results/>
      }
    </section>
    <Stage/>
    <toasts.ToastList/>
  </main>
}
