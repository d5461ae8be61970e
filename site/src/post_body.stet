// Draws a post's words.
import ../../share/formatting

pub view PostBody(body: Text) {
  for i, block in formatting.blocks(body) key i {
    if block.is_quote {
      <blockquote><Linked text={block.text}/></blockquote>
    } else {
      <p><Linked text={block.text}/></p>
    }
  }
}

view Linked(text: Text) {
  for i, span in formatting.spans(text) key i {
    match span {
      :plain(words) => "{words}"
      :link(address) => <a href={safe_href(address)} target="_blank" rel="nofollow ugc noreferrer">
        {address}
      </a>
    }
  }
}
