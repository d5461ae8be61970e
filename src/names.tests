// The rules about names all take `key`'s word for which are the same, so these check that against
// the owner's wording, for every character.
import ../share/visibility { char_at, unseen_codes }

test "no space or invisible character makes a new name, wherever it's put" {
  set_time_limit(2m)
  for code in unseen_codes() {
    c = char_at(code)
    for name in ["{c}Ann Lee", "A{c}nn Lee", "Ann{c}Lee", "Ann {c}Lee", "Ann Lee{c}"] {
      expect key(name) == key("ann lee")
    }

    expect readable("{c}") == "Unnamed" and readable("{c} {c}Bo") == "Bo"
  }
}

test "every other character makes a new name" {
  set_time_limit(2m)
  (unseen, plain) = (unseen_codes(), key("Bo"))
  for code in 0..=0x10ffff {
    c = Char.of(u32(code)) else continue
    if unseen.has(code) or unicode.category(c) is :unassigned | :private_use { continue }
    expect key("Bo{c}") != plain
  }
}
