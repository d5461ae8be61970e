// The little formatting that a post has: paragraphs, lines quoted with ">", and web addresses.

pub data Block { text: Text, is_quote: Bool = false }

// A blank line ends a block, and so does a change between quoted and plain lines.
pub fn blocks(body: Str) -> List<Block> {
  var found = List<Block>(), follows_text = false
  for line in body.lines() {
    is_quote = line.starts_with(">")
    text = line.strip_prefix(">")?.trim() else line
    if text.is_blank() {
      follows_text = false
      continue
    }

    if follows_text and found.last()?.is_quote == is_quote {
      found[found.size - 1].text.add("\n{text}")
    } else {
      found.push(Block { text, is_quote })
    }

    follows_text = true
  }

  found
}

// This is more than fits on the one line that the page gives an excerpt.
const excerpt_bytes = 300

// Returns the start of a post, without its quotes, which would be taken for its author's words.
pub fn excerpt(body: Str) -> Text {
  own_words = blocks(body).filter(block => not block.is_quote).map(block => block.text).join(" ")
  own_words.first_bytes(excerpt_bytes)
}

pub type Span = plain(Text) | link(Text)

// Splits a text at the web addresses in it.
pub fn spans(text: Str) -> List<Span> {
  var found = List<Span>(), rest = text
  while next_address(rest) is some(start) {
    end = start + address_size(rest[start..])
    found.push(:plain(rest[..start]))
    found.push(:link(rest[start..end]))
    rest = rest[end..]
  }

  found.push(:plain(rest))
  found
}

fn next_address(text: Str) -> Int? {
  ["http://", "https://"].filter_map(scheme => text.find_bytes(scheme)).min()
}

const address_ends = ascii_set(" \t\r\n<>\"")
const punctuation = ascii_set(".,;:!?'")

// Punctuation after an address belongs to the sentence, and so does a bracket that it didn't open.
fn address_size(text: Str) -> Int {
  var size: Int = text.bytes.find_in(address_ends) else text.size
  opens_bracket = text[..size].has('(')
  while punctuation.has(text[size - 1]) or (text[size - 1] == ')' and not opens_bracket) {
    size -= 1
  }

  size
}
