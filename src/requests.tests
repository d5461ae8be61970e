// Helpers for the scenes that send requests.
import calls { ExportCall }
import server/scenarios { TestClient }

pub fn asking(thread_id: Str, note: Note = "") -> ExportCall<()> {
  Server.requests.ask(thread_id, note)
}

pub const already_asked = "You've already asked, and can't again until you've posted here again."

pub fn reporting(thread_id: Str, number: Int, reason: Reason = "It's rude.") -> ExportCall<()> {
  Server.requests.report(thread_id, number, reason)
}

// Returns the states on the first page of their requests, newest first.
pub fn states_of(member: TestClient) -> List<Status> {
  member.send(Server.requests.mine(1)).requests.map(request => request.status)
}
