// Returns the code points of the spaces and the invisible characters.
pub fn unseen_codes() -> Set<Int> {
  var codes = Set.of([0x2800, 0xfffc, 0x1d159, 0x16fe4, 0x2d7f])
  for property in ["White_Space", "Default_Ignorable_Code_Point", "Cc", "Cf"] {
    ranges = unicode.property_ranges(property) else panic("Unicode has that property")
    for range in ranges.chunks(2) {
      for code in range[0]..=range[1] { codes.add(code) }
    }
  }

  codes
}

pub fn char_at(code: Int) -> Char { Char.of(u32(code)) else panic("it isn't a surrogate") }

test "any run of spaces and invisible characters is blank" {
  var all = ""
  for code in unseen_codes() { all.push_char(char_at(code)) }
  expect not has_visible(all) and not has_visible("")
}

test "any other character keeps a text from being blank" {
  set_time_limit(2m)
  unseen = unseen_codes()
  for code in 0..=0x10ffff {
    c = Char.of(u32(code)) else continue
    expect has_visible("\u{200b}{c} ") == not unseen.has(code)
  }
}
