// The start of the post that a reply answers, as a link to that post.
import ../../src/posts { Excerpt }
import ./links

pub view ExcerptLink(thread_id: Text, excerpt: Excerpt) {
  <a class="excerpt" href={links.to_post(thread_id, excerpt.number)}>
    <strong>"To " <bdi>{excerpt.author}</bdi> ": "</strong>
    if excerpt.words is some(words) { {words} } else { <em>"a post that was taken down"</em> }
  </a>
}
