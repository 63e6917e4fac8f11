// What can grow on a plot.

// Only a temporary tree is ever proposed for removal, and only timber can be given a harvest year.
pub type Role = crop | temporary | timber

// They're listed from the shortest to the tallest. `letter` begins the tag on each of the species'
// stakes. An Other tree is a forest or fruit tree that's already standing, and is treated as
// timber.
pub table Species | label: Str   | letter: Str | role: Role | sold_as: Str {
  cocoa           | "Cocoa"      | "C"         | :crop      | "seedlings"
  banana          | "Banana"     | "B"         | :temporary | "suckers"
  gliricidia      | "Gliricidia" | "G"         | :temporary | "cuttings"
  terminalia      | "Terminalia" | "T"         | :timber    | "seedlings"
  mahogany        | "Mahogany"   | "M"         | :timber    | "seedlings"
  other           | "Other"      | "O"         | :timber    | ""
}

pub type Plantable = Species where it != :other

pub const plantable: List<Plantable> = [:cocoa, :banana, :gliricidia, :terminalia, :mahogany]

pub type ShadeSpecies = Species where it != :cocoa

pub const shade_species: List<ShadeSpecies> = [:banana, :gliricidia, :terminalia, :mahogany, :other]
