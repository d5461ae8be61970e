// Gives the people in a strip their colors, which are the classes voice-0 to voice-9.
import ../../src/room { Place }

const color_count = 10

// Returns each author's color, by id. A name has the same one from thread to thread, unless someone
// else in the strip already has that.
pub fn for_places(places: [Place]) -> Map<Text, Int> {
  var colors = Map<Text, Int>()
  for place in places.sorted_by(it => it.author_id[..]) {
    if colors.has(place.author_id) { continue }
    usual = place.author.bytes.sum(byte => Int(byte))
    choices = List.filled_by(color_count, i => (usual + i * 3) % color_count)
    taken = colors.values()
    colors[place.author_id] = choices.first_where(color => not taken.has(color))
      else panic("a strip has no more people than there are colors")
  }

  colors
}

test "ten people get ten colors, whatever their names" (names: [Text; 10]) {
  places = List.filled_by(10, i => {
    Place { number: i, author_id: "{i}", author: names[i], is_taken_down: false }
  })

  expect for_places(places).values().sorted() == [0, 1, 2, 3, 4, 5, 6, 7, 8, 9]
}
