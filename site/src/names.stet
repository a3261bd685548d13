// Each river's number gives it a name, and names the towns at its two ends.
import ./rules/banks { RiverNumber }

const sizes: List<Text> = ["Little", "Big", "Old", "Crooked", "Lazy", "Lost", "Lower"]

const rivers: List<Text> = [
  "Molasses", "Catfish", "Sorghum", "Possum", "Chicory", "Heron", "Tallow", "Pecan", "Gumbo",
  "Cypress", "Sassafras",
]

const families: List<Text> = ["Bixby", "Dunn", "Ealer", "Hobb", "Quill", "Tate", "Wren", "Yancey"]
const ports: List<Text> = ["Amity", "Clemens", "Fortune", "Mercy", "Plenty"]

pub fn river(number: RiverNumber) -> Text {
  "The {sizes[number % sizes.size]} {rivers[number % rivers.size]}"
}

pub fn landing(number: RiverNumber) -> Text { "{families[number % families.size]}’s Landing" }
pub fn port(number: RiverNumber) -> Text { "Port {ports[number % ports.size]}" }

expect (river(12), landing(12), port(12)) == ("The Lost Catfish", "Quill’s Landing", "Port Fortune")
