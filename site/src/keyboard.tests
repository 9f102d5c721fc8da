// What keys type in Russian, Greek, Hebrew, Arabic, Hindi, Thai, Georgian and Korean, and then in
// Latin layouts, or when they type no letter.
const other_letters: List<Text> = ["з", "З", "р", "π", "Π", "פ", "ح", "ज", "ย", "პ", "ㅔ"]
const other_keys: List<Text> = ["l", "L", "r", "ö", "ğ", "µ", ";", "؛", "๑", "Dead", "Process", ""]

test "any key that types p pauses, and so does P's own in another alphabet, but no chord does" (
  shift: Bool,
  ctrl: Bool,
  alt: Bool,
  meta: Bool,
) {
  for code in ["KeyP", "KeyR", "KeyH", "KeyW", ""] {
    for key in other_letters + other_keys + ["p", "P"] {
      is_p = key is "p" | "P" or code == "KeyP" and other_letters.has(key)
      pauses = meaning_of(KeyEvent { key, code, shift, ctrl, alt, meta }) == :pause
      expect (key, code, pauses) == (key, code, is_p and not (ctrl or alt or meta))
    }
  }
}
