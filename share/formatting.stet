// The little formatting that a post has: paragraphs, lines quoted with ">", and web addresses.
import unicode
import ./visibility { is_visible }

pub data Block { text: Text, is_quote: Bool = false }

// A blank line ends a block, and so does a change between quoted and plain lines.
pub fn blocks(body: Str) -> List<Block> {
  var found = List<Block>(), follows_text = false
  for line in body.lines() {
    is_quote = line.starts_with(">")
    text = line.strip_prefix(">")?.trim() else line
    if text.is_blank() {
      follows_text = false
      continue
    }

    if follows_text and found.last()?.is_quote == is_quote {
      found[found.size - 1].text.add("\n{text}")
    } else {
      found.push(Block { text, is_quote })
    }

    follows_text = true
  }

  found
}

// This is more than fits on the one line that the page gives an excerpt.
const excerpt_bytes = 300

// Returns the start of a post, without its quotes, which would be taken for its author's words.
pub fn excerpt(body: Str) -> Text {
  own_words = blocks(body).filter(block => not block.is_quote).map(block => block.text).join(" ")
  own_words.first_bytes(excerpt_bytes)
}

pub type Span = plain(Text) | link(Text)

// Splits a text at the web addresses in it.
pub fn spans(text: Str) -> List<Span> {
  var found = List<Span>(), rest = text
  while next_address(rest) is some(start) {
    end = start + address_size(rest[start..])
    found.push(:plain(rest[..start]))
    address = rest[start..end]
    found.push(if names_a_place(address) { :link(address) } else { :plain(address) })
    rest = rest[end..]
  }

  found.push(:plain(rest))
  found
}

fn next_address(text: Str) -> Int? {
  ["http://", "https://"].filter_map(scheme => text.find_bytes(scheme)).min()
}

// An address needs a letter or a digit, besides those in "http://" or "https://".
fn names_a_place(address: Str) -> Bool {
  for c in address.replace("http://", "").replace("https://", "").chars {
    if is_visible(c) and (unicode.is_letter(c) or unicode.is_digit(c)) { return true }
  }

  false
}

// These end an address even with no space after them.
const address_ends = "<>\"“”«»—。、，！？「」"

// These can be inside an address, but belong to the sentence if they come last.
const punctuation = ".,;:!?'’…"

// An address only ends in a bracket if it opened that.
fn address_size(text: Str) -> Int {
  var size = 0, scanned = 0, open_brackets = 0
  for c in text.chars {
    if c.is_space() or address_ends.contains("{c}") { break }
    scanned += c.utf8_size()
    match c {
      '(' | '[' | '{' | '（' => open_brackets += 1
      ')' | ']' | '}' | '）' => if open_brackets == 0 { continue } else { open_brackets -= 1 }
      else => if punctuation.contains("{c}") { continue }
    }

    size = scanned
  }

  size
}
