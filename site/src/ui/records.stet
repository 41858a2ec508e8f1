// What the browser remembers between visits.
import json { Json }
import storage
import ../play/round { Round, Stars }
import ../rules/fields { Field }

// The best result in each field, by the field's name.
data Records { stars: Map<Text, Stars> = Map() }
Records is Json

fn Records.best(self, field: Field) -> Stars { @stars.get(field.name) else 0 }

fn Records.keep(edit self, field: Field, stars: Stars) {
  // No record gets worse, and only this field's gets better, by no more than was earned.
  claim every other: Field { @best(other) >= old @best(other) }
  claim every other: Field {
    @best(other) == old @best(other) or (other == field and @best(other) == stars)
  }

  claim @best(field) >= stars

  @stars[field.name] = max(stars, @best(field))
}

// The first has the rounds with no retry, as all were before there were retries. The others have a
// key of their own, so that a tab with an older page can neither drop them nor mix the two up.
live unretried = storage.slot("records", Records {})
live retried = storage.slot("retried-records", Records {})

pub fn best(field: Field) -> Stars {
  max(@unretried.value.best(field), @retried.value.best(field))
}

pub fn has_rosette(field: Field) -> Bool { @unretried.value.best(field) == 3 }

pub fn keep(round: Round) {
  if round.retries == 0 { return keep_unretried(round) }
  @retried.change(it => it.keep(round.field, round.stars()))
}

// This is the only way to get a rosette.
fn keep_unretried(round: Round) {
  proved require round.retries == 0

  @unretried.change(it => it.keep(round.field, round.stars()))
}

// The first field in which somebody has yet to be saved.
pub live suggested = Field.all.first_where(field => best(field) < 2) else Field.wild
