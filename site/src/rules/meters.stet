// How lengths are written for people.

// Writes centimeters as meters, such as "1.05 m".
pub fn meters(centimeters: Int) -> Text { "{(F64(centimeters) / 100.0).to_fixed(2)} m" }

pub fn range_message(label: Str, least: Int, most: Int) -> Text {
  "{label} has to be from {meters(least)} to {meters(most)}."
}
