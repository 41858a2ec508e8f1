// The first screen, which explains the game and offers the fields.
import ../rules/fields { Field }
import ../rules/game { reunion_reward }
import ./number_box { NumberBox }
import ./rating { Rating, Rosette }
import ./records
import ./session
import ./settings { Switches }

pub view Menu() {
  <hgroup>
    <h1>"Ahead of the Corn"</h1>
    <p>"The families are already in the maze, and the tractor is still planting it."</p>
  </hgroup>
  <button class="primary big" autofocus on.click={session.start(records.suggested)}>
    "Play {records.suggested.title}"
  </button>
  <ul class="primer">
    <li><span class="strip"></span>"Leave everyone a way to the bare soil."</li>
    <li><span class="strip gold"></span>"Press to skip the gold wall, for one token."</li>
    <li><span class="token"></span>"Reunite two groups to earn {reunion_reward} tokens."</li>
  </ul>
  <ul class="fields">
    for field in Field.all {
      <li>
        <button class="plain" on.click={session.start(field)}>
          <strong>{field.title}</strong>
          <small>
            if field == :wild { "Always new" } else { "{field.families} families" }
          </small>
          if records.has_rosette(field) { <Rosette/> }
          <Rating stars={records.best(field)}/>
        </button>
      </li>
    }
  </ul>
  <NumberBox/>
  <Switches/>
}
