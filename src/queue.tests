// A helper for the scenes that answer requests.
import calls { ExportCall }
import server/scenarios { TestClient }

pub fn is_refused_as_closed<T: Owned>(moderator: TestClient, answer: ExportCall<T>) -> Bool {
  moderator.send(answer) fails e and e.message == "That request is already closed."
}
