// Who the families are. Each has its own initial, so nobody has to tell them apart by color alone.
pub table Household | surname: Str | color: Literal | tint: Str | skin: Str | hair: Str {
  abara             | "Abaras"     | "#d6332f"      | "#f9bfae" | "#7a4a2b" | "#1f1510"
  brennan           | "Brennans"   | "#1f6fd0"      | "#b7d7f5" | "#f6cfae" | "#b8541e"
  castillo          | "Castillos"  | "#8a45c9"      | "#dcc3f0" | "#cf9867" | "#33200f"
  dumont            | "Dumonts"    | "#e06c00"      | "#ffc67d" | "#f0c29c" | "#8d8d94"
  endo              | "Endos"      | "#088c8c"      | "#a9e2e6" | "#ecc494" | "#17171d"
  farouk            | "Farouks"    | "#dc3f93"      | "#fbc4e0" | "#b98050" | "#2a1a12"
  gupta             | "Guptas"     | "#303a66"      | "#bfc3da" | "#a66e42" | "#15110f"
  holm              | "Holms"      | "#7d5420"      | "#d6b98e" | "#f8d8bb" | "#dcb23e"
}

pub fn household(number: Int) -> Household { Household.all[number] }

pub fn Household.initial(self) -> Text { @surname.first_bytes(1) }
