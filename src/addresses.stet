// When two email addresses are the same.
import unicode

// Two addresses have the same one just when they'd find the same account. Capitals make no
// difference, nor does how an accent is typed, but the Kelvin sign and the long s don't pass for k
// and s.
pub fn address_key(email: Str) -> Text {
  marked = email.replace("\u{212a}", " k").replace("ſ", " s")  // No address has a space.
  unicode.nfc(unicode.fold_simple(unicode.nfc(marked)))
}
