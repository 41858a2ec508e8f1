// Who the families are. Each has its own initial, so nobody has to tell them apart by color alone.
pub table Household | surname: Str | color: Literal | skin: Str | hair: Str {
  abara             | "Abaras"     | "#d6332f"      | "#7a4a2b" | "#1f1510"
  brennan           | "Brennans"   | "#1f6fd0"      | "#f6cfae" | "#b8541e"
  castillo          | "Castillos"  | "#8a45c9"      | "#cf9867" | "#33200f"
  dumont            | "Dumonts"    | "#e06c00"      | "#f0c29c" | "#8d8d94"
  endo              | "Endos"      | "#088c8c"      | "#ecc494" | "#17171d"
  farouk            | "Farouks"    | "#dc3f93"      | "#b98050" | "#2a1a12"
  gupta             | "Guptas"     | "#303a66"      | "#a66e42" | "#15110f"
  holm              | "Holms"      | "#7d5420"      | "#f8d8bb" | "#dcb23e"
}

pub fn household(number: Int) -> Household { Household.all[number] }

pub fn Household.initial(self) -> Text { @surname.first_bytes(1) }
