// What can be planted.

// Only a temporary tree is ever proposed for removal.
pub type Role = crop | temporary | timber

// They're listed from the shortest to the tallest. `letter` begins the tag on each of the species'
// stakes.
pub table Species | label: Str   | letter: Str | role: Role | sold_as: Str {
  cocoa           | "Cocoa"      | "C"         | :crop      | "seedlings"
  banana          | "Banana"     | "B"         | :temporary | "suckers"
  gliricidia      | "Gliricidia" | "G"         | :temporary | "cuttings"
  terminalia      | "Terminalia" | "T"         | :timber    | "seedlings"
  mahogany        | "Mahogany"   | "M"         | :timber    | "seedlings"
}
