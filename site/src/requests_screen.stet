// A member's own requests, and what became of each.
import locale
import router
import extra/data_table
import extra/data_table/pagination { Pagination }
import ../../src/requests
import ../../src/state { Status }
import ./layout { Shell }
import ./links

view RequestsScreen(page: Int = 1) at "/requests" in Shell {
  live shown = await Server.requests.mine(page)
  live columns = [
    data_table.column("title", "Request", sortable: false),
    data_table.column("at", "Date", sortable: false),
    data_table.column("status", "State", sortable: false),
  ]
  live table = data_table.table(@shown.requests, request => "{request.position}", @columns)

  <title>"Your requests"</title>
  <main class="flow">
    <hgroup>
      <h1>"Your requests"</h1>
      <p>"Only you and moderators can find out about these."</p>
    </hgroup>
    <data_table.Table table={@table} label="Your requests" empty="You haven't made any requests.">
      view cell(request, field) {
        match field {
          "title" => <a href={links.to_post(request.thread_id, request.number)}>
            if request.is_ask { "Asked for room" } else { "Reported post {request.number}" }
            " in “" <bdi>{request.title}</bdi> "”"
          </a>
          "at" => <time datetime="{request.at}">{locale.date_time(request.at)}</time>
          else => <span class="badge" class.primary={request.status is :open}>
            {label_of(request.status)}
          </span>
        }
      }
    </data_table.Table>
    if @shown.page_count > 1 {
      <Pagination
        page={@shown.number}
        page_count={@shown.page_count}
        on.change={router.push("/requests?page={value}")}
      />
    }
  </main>
}

table label_of(status: Status) -> Str {
  :open       => "Open"
  :room_given => "Room given"
  :declined   => "Declined"
  :wait_ended => "Wait ended"
  :kept       => "Kept"
  :removed    => "Removed"
  :withdrawn  => "Withdrawn"
}
