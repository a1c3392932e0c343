const beginnings: List<Text> = [
  "Mar", "Os", "Tam", "Vel", "Bren", "Jun", "Fen", "Lor", "Az", "Nim", "Cor", "Sab", "Il", "Per",
  "Hal", "Dul", "Ros", "Yar", "Em", "Quil", "Gal", "Wil", "Ond", "Zin", "Kes", "Lum", "Ard", "Sel",
  "Thal",
]

const endings: List<Text> = [
  "ina", "elle", "ora", "ia", "ette", "una", "is", "ara", "een", "ica", "ola", "ise", "enna", "ith",
  "ana", "ie", "ilda", "essa", "ine", "ua", "anthe", "eda", "ony", "ella",
]

// The two lists' sizes have no common factor, so every pairing comes up before any is repeated.
pub fn name_of(id: Size) -> Text {
  beginnings[id % beginnings.size] + endings[id % endings.size]
}

expect name_of(0) == "Marina"
expect Set.of(List.filled_by(696, id => name_of(id))).size == 696
