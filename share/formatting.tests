test "blank lines and quotes divide a post" {
  expect blocks("One\nTwo\n\n\nThree\n> a\n>b\nFour > 3") == [
    Block { text: "One\nTwo" },
    Block { text: "Three" },
    Block { text: "a\nb", is_quote: true },
    Block { text: "Four > 3" },
  ]
}

test "an excerpt has only the start of its author's own words" {
  expect excerpt("> Anyone could walk\nI can't.\n\nCan you?") == "I can't. Can you?"
  expect excerpt("é".repeat(200)) == "é".repeat(150)
}

fn links_in(text: Str) -> List<Text> {
  spans(text).filter_map(span => if span is :link(address) { some(copy address) } else { none })
}

test "an address leaves out the sentence's punctuation" {
  expect links_in("See https://a.org/x. Or (http://b.org/é)!")
    == ["https://a.org/x", "http://b.org/é"]
  expect links_in("https://a.org/Mill_(road)") == ["https://a.org/Mill_(road)"]
  expect links_in("javascript:alert(1) and a.org").is_empty()
}

test "an address leaves out the curly quotes or the brackets round it" {
  expect links_in("See “https://a.org/x” [https://a.org/y] (https://a.org/Mill_(road))")
    == ["https://a.org/x", "https://a.org/y", "https://a.org/Mill_(road)"]
}

const addresses: List<Text> = [
  "http://a.org", "https://a.org/x?y[]=1,2#z", "https://a.org/Mill_(road)", "https://a.org/?ids[]",
  "https://a.org/L’Été_1914–18", "https://a.org/東京", "http://[::1]:80/", "http://x",
  "http://10.0.0.1", "https://東京", "http://_a.org",
]

const surroundings: List<(Text, Text)> = [
  ("", ""), ("(", ")"), ("[", "]"), ("\{", "}"), ("<", ">"), ("\"", "\""), ("'", "'"), ("“", "”"),
  ("‘", "’"), ("„", "“"), ("«", "»"), ("「", "」"), ("（", "）"), ("(“", ".”)"),
]

const endings: List<Text> = [
  "",
  ".",
  "?!",
  "…",
  ", and",
  "\nand",
  "\u{a0}and",
  "—and",
  "。次",
  "、次",
]

test "a link is the address that was written, however the sentence holds it" {
  for address in addresses {
    for (open, close) in surroundings {
      for ending in endings {
        expect links_in("See {open}{address}{close}{ending}") == [address]
      }
    }
  }
}

// None of these is any part of an address, though nothing in them ends one.
const leftovers: List<Text> = [
  "",
  "/",
  "#",
  "*",
  "`",
  "()",
  "\u{200b}",
  "\u{3164}",
  "/https://",
  ",http://",
]

test "there's no link where no address was written, however the sentence holds its start" {
  for start in ["http://", "https://"] {
    for leftover in leftovers {
      for (open, close) in surroundings {
        for ending in endings {
          sentence: Text = "Type {open}{start}{leftover}{close}{ending}"
          expect links_in("{sentence} http://a.org {sentence}") == ["http://a.org"]
        }
      }
    }
  }
}

test "finding addresses loses none of the text" (pieces: List<Text>) {
  text = pieces.join("https://")
  parts = spans(text).map(span => match span {
    :plain(part) | :link(part) => copy part
  })

  expect parts.join("") == text
}
