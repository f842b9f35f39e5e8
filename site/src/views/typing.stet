// A typed share or forecast counts once its field is left. This has that happen at the right time.
import browser

// Leaves the field that's being typed in. Returns false if there's none.
pub fn finish_typing() -> ignorable Bool {
  field = document.query_selector("input[inputmode]:focus") else return false
  field.blur()
  true
}
