// What the browser remembers between visits.
import json { Json }
import storage
import ../play/round { Stars }
import ../rules/fields { Field }

// The best result in each field, by the field's name.
data Records { stars: Map<Text, Stars> = Map() }
Records is Json

live saved = storage.slot("records", Records {})

pub fn best(field: Field) -> Stars { @saved.value.stars.get(field.name) else 0 }

pub fn keep(field: Field, stars: Stars) {
  @saved.change(it => it.stars[field.name] = max(stars, it.stars.get(field.name) else 0))
}

// The first field in which somebody has yet to be saved.
pub live suggested = Field.all.first_where(field => best(field) < 2) else Field.wild
