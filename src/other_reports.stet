// Counts a reporter's other reports, for the line that the queue has under their reason.
import server/backend { Staff }
import ./access
import ./state { RequestKey, State, Status, post_number_of, post_of, sender_id_of, thread_id_of }

// How many of a member's reports are in each state.
pub data Tally { open: Int, kept: Int, removed: Int, withdrawn: Int }

// By member id. One member may be in every item, with years of reports, so a page counts theirs
// just once.
pub type Tallies = Map<Text, Tally>

// Returns a tally for each member who has an open report among these items of the queue.
pub fn tallies_for(db: State, staff: Staff, items: [RequestKey]) -> Tallies {
  claim tallies_match_reports(result, db, staff)

  var tallies = Tallies()
  for key in items {
    if db.request(key).matter is not :report(_) { continue }
    for report in db.open_reports(thread_id_of(key), post_number_of(key)) {
      id = sender_id_of(report)
      if not tallies.has(id) { tallies[id] = tally_of(db, staff, id) }
    }
  }

  tallies
}

fn tally_of(db: State, staff: Staff, member_id: Str) -> Tally {
  claim is_tally_of(result, db, access.reports_by(db, staff, member_id))

  reports = access.reports_by(db, staff, member_id)
  var tally = Tally { open: 0, kept: 0, removed: 0, withdrawn: 0 }
  for done, key in reports {
    invariant is_tally_of(tally, db, reports[..done])

    match db.request(key).status {
      :open => tally.open += 1
      :kept => tally.kept += 1
      :removed => tally.removed += 1
      :withdrawn => tally.withdrawn += 1
      :room_given | :declined | :wait_ended => panic("only an ask closes that way")
    }
  }

  tally
}

// Returns the tally of that report's sender, with the report itself left out.
pub fn tally_without(db: State, staff: Staff, tallies: Tallies, report: RequestKey) -> Tally {
  proved require tallies_match_reports(tallies, db, staff)
  proved require state.is_open_report(db.requests.row(report))
  proved require db.posts.row(post_of(report)) is some(post) and post.author_id != staff.id
  claim if access.reports_by(db, staff, sender_id_of(report)) returns reports {
    is_tally_of(result, db, reports.filter(key => key != report))
  }

  all = tallies.get(sender_id_of(report)) else panic("each reporter on the page has a tally")
  proof {
    if access.reports_by(db, staff, sender_id_of(report)) returns reports {
      leaving_one_report_out(db, reports, report)
    }
  }

  Tally { ..all, open: all.open - 1 }  // This report is one of the open ones.
}

// ## What the claims mean by a tally
// These count in their own way, so that a slip in `tally_of` can't change the claims too.

// `returns` is needed since a walk of an index can panic, and then nothing is sent.
pub spec fn tallies_match_reports(tallies: Tallies, db: State, staff: Staff) -> Bool {
  every id, tally in tallies {
    if access.reports_by(db, staff, id) returns reports { is_tally_of(tally, db, reports) }
  }
}

spec fn is_tally_of(tally: Tally, db: State, reports: [RequestKey]) -> Bool {
  tally.open == reports_with_status(:open, db, reports)
    and tally.kept == reports_with_status(:kept, db, reports)
    and tally.removed == reports_with_status(:removed, db, reports)
    and tally.withdrawn == reports_with_status(:withdrawn, db, reports)
}

spec fn reports_with_status(status: Status, db: State, reports: [RequestKey]) -> Int {
  reports.count(key => db.requests.row(key)?.status == status)
}

// Taking a report out of a list lowers the count of its own state by one, and no other.
proof fn leaving_one_report_out(db: State, reports: [RequestKey], report: RequestKey) {
  require reports.all_distinct(key => key)
  claim every status: Status {
    reports_with_status(status, db, reports.filter(key => key != report))
      == reports_with_status(status, db, reports)
        - Int(reports.has(report) and db.requests.row(report)?.status == status)
  }

  if reports.size > 0 {
    leaving_one_report_out(db, reports[..reports.size - 1], report)
  }
}
