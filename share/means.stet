// The ways to try to reach a relative. `phrase` follows a name in a sentence.
pub table Means | label: Str | phrase: Str {
  phone         | "Phone"    | "by phone"
  message       | "Message"  | "by message"
  letter        | "Letter"   | "by letter"
  visit         | "Visit"    | "by a visit"
}
