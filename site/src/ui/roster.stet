import ../play/households { household }
import ../play/narration
import ./session

pub view Roster() {
  <ul class="roster" aria-label="Families">
    for number in 0..session.round.field.families {
      who = household(number)
      standing = narration.standing(session.shown, number)
      <li class="tone-{standing.tone.name}">
        <span class="balloon" aria-hidden="true" style.background-color={who.color}>
          {who.initial()}
        </span>
        <strong>"The {who.surname}"</strong>
        <small>{standing.text}</small>
      </li>
    }
  </ul>
}
