// The first screen: what was sent, what's explained, and what isn't yet.
import icons { Icon }
import locale
import ../../share/money
import ../../src/account
import ../../src/ledger { RemittanceLine }
import ../../src/overview { Chores, Overview }
import ../../src/project
import ./figures { CategoryList, ExplainedBar, remittance_label, Stat }
import ./layout { Shell }
import ./money_trail { MoneyTrail }
import ./project_dialog { ProjectDialog }
import ./statement_link { StatementLink }
import ./summary { CopySummary }
import ./typed { shown }

view OverviewScreen() at "/" in Shell {
  live me = await Server.account.me()
  live books = await Server.overview.get()
  live chores = await Server.overview.chores()
  live named = await Server.project.get()
  var is_renaming = false

  <title>{shown(@named.name)}</title>
  <header>
    <hgroup>
      <h1>{shown(@named.name)}</h1>
      <p>{shown(@named.union)}</p>
      if @books.closed is some(closed) {
        <p id="closed">
          "The books are closed through {locale.date(closed.through)}, in "
          <StatementLink number={closed.statement}/> "."
        </p>
      }
    </hgroup>
    <div class="row">
      if @me.duties.has(:name_project) {
        <button class="ghost" on.click={@is_renaming = true}>
          <Icon name={icons.pencil}/>"Rename"
        </button>
      }
      if not @books.remittances.is_empty() { <CopySummary project={@named.name} books={@books}/> }
      if @me.duties.has(:hand_in) and not @me.duties.has(:decide) {
        <a class="button primary" href="/review/new">"Hand in an expense"</a>
      }
    </div>
  </header>
  if @is_renaming {
    <ProjectDialog named={@named} on.close={@is_renaming = false}/>
  }
  <Reminders chores={@chores}/>
  if @books.remittances.is_empty() {
    <div class="empty">
      <p>"No money has been sent yet. The books open with the first remittance."</p>
      if @me.duties.has(:keep_remittances) {
        <a class="button primary" href="/remittances/new">"Record a remittance"</a>
      }
    </div>
  } else {
    <dl class="stats">
      <Stat label="Sent home" amounts={@books.sent}/>
      <Stat label="Explained" amounts={@books.explained} class="explained"/>
      <Stat label="Unexplained" amounts={@books.unexplained} class="unexplained"/>
    </dl>
    <div class="card stack">
      <hgroup>
        <h2>"Follow the money"</h2>
        <p>"Each expense sits under the remittance that paid for it, oldest on the left."</p>
      </hgroup>
      <MoneyTrail books={@books}/>
    </div>
    <div class="columns">
      <Unexplained lines={@books.remittances}/>
      <Categories books={@books}/>
    </div>
  }
}

view Reminders(chores: Chores) {
  if chores.to_accept > 0 {
    <a class="alert primary" href="/review">
      "{chores.to_accept.with_noun("expense is", "expenses are")} waiting for your decision."
    </a>
  }
  if chores.to_put_right > 0 {
    <a class="alert warning" href="/review">
      "{chores.to_put_right.with_noun("expense has", "expenses have")} been returned to you."
    </a>
  }
}

view Unexplained(lines: [RemittanceLine]) {
  live unexplained = lines.filter(line => line.unexplained.naira > 0)
  live explained_count = lines.size - @unexplained.size

  <section id="unexplained">
    <hgroup>
      <h2>"Still to be explained"</h2>
      <p>"This money may be unspent, or its receipts may be on their way."</p>
    </hgroup>
    <ul class="list">
      for line in @unexplained {
        <li>
          <div>
            <a href="/remittances/{line.id}">
              {remittance_label(line.number, line.transfer.sent_on)}
            </a>
            <ExplainedBar line={line}/>
          </div>
          <span class="pair figure">
            <strong>{money.dollars(line.unexplained.dollars)}</strong> " "
            <small>"of {money.dollars(line.transfer.dollars)}"</small>
          </span>
        </li>
      }
      if @explained_count > 0 {
        <li>
          <a href="/remittances">
            "{@explained_count.with_noun("remittance is", "remittances are")} explained to the cent."
          </a>
        </li>
      }
    </ul>
  </section>
}

view Categories(books: Overview) {
  <section id="categories">
    <hgroup><h2>"Where it went"</h2><p>"Accepted spending, at its true cost."</p></hgroup>
    if books.categories.is_empty() { <p class="empty">"No expense has been accepted yet."</p> }
    <CategoryList totals={books.categories}/>
  </section>
}
