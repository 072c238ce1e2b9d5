// Everything that's been done to the books, as far as this person may know.
import extra/data_table/pagination { Pagination }
import ../../src/history
import ./history_list { HistoryList }
import ./layout { Shell }

view HistoryScreen(edit page: Size = 1) at "/history" in Shell {
  live recent = await Server.history.recent(@page)

  <title>"History"</title>
  <header>
    <hgroup>
      <h1>"History"</h1>
      <p>"Who changed the books or someone's account, newest first. Nobody can edit this."</p>
    </hgroup>
  </header>
  if @recent.lines.is_empty() { <p class="empty">"Nothing has happened yet."</p> }
  <HistoryList lines={@recent.lines} has_links/>
  if @recent.page_count > 1 {
    <Pagination page={@page} page_count={@recent.page_count} on.change={@page = value}/>
  }
}
