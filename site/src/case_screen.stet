// One person's case, as payroll sees it.
import avatar { Avatar }
import icons { Icon }
import ../../src/cases { PayrollCase }
import ./details_actions { DetailsActions }
import ./details_cards { DetailsCards }
import ./details_watch { details_watch }
import ./history_list { HistoryList }
import ./layout { Shell }
import ./next_move { NextMove }
import ./payment_list { PaymentList }
import ./payment_menu { PaymentMenu }

view CaseScreen(id: Text) at "/cases/{id}" in Shell {
  live found = await Server.cases.one(id)
  live entries = await Server.cases.history(id)
  live current = @found.standing
  live watch = details_watch(@current)

  <title>{@found.name}</title>
  <main class="flow">
    <a class="back" href="/chase"><Icon name={icons.arrow_left}/>"Chase list"</a>
    <header>
      <Person found={@found}/>
      <a class="button end" href="/cases/{id}/return"><Icon name={icons.plus}/>"Record a return"</a>
    </header>
    <div class="case">
      <div class="stack">
        if @current.payments.is_empty() {
          <p class="empty">"No returned payments are recorded for {@found.name}."</p>
        } else {
          <NextMove id={id} found={@found} watch={@watch}/>
          <section aria-label="Payments">
            <h2>"Payments and their deadlines"</h2>
            <PaymentList payments={@current.payments} current={@current}>
              view actions(payment) {
                <PaymentMenu
                  id={id}
                  payment={payment}
                  current={@current}
                  take_back_withdraws={@found.take_back_withdraws.has(payment.id)}
                  on.undo={
                    // The menu has awaited its save, and that waits for the screen's queries to run
                    // again. So `@current` is already the case as the save left it.
                    @watch.note_undo(value, after: @current)
                  }
                />
              }
            </PaymentList>
          </section>
          <section>
            <div class="row">
              <h2>"Fund details"</h2>
              <DetailsActions
                id={id}
                current={@current}
                entry_revision={@found.entry_revision}
                watch={@watch}
              />
            </div>
            <DetailsCards current={@current} is_for_payroll={true}/>
          </section>
        }
        if not @current.earlier_payments.is_empty() {
          <section aria-label="Earlier payments">
            <h2>"Earlier cases"</h2>
            <PaymentList payments={@current.earlier_payments} current={@current}/>
          </section>
        }
      </div>
      if not @entries.is_empty() { <HistoryList id={id} entries={@entries}/> }
    </div>
  </main>
}

view Person(found: PayrollCase) {
  <div class="person">
    <Avatar name={found.name} class="large"/>
    <hgroup>
      <h1>{found.name}</h1>
      <p class="row">
        {found.email}
        match found.access {
          :active => {}
          :invited => <span class="badge warning">"Hasn't signed in yet"</span>
          :disabled => <span class="badge danger">"Account disabled"</span>
        }
      </p>
    </hgroup>
  </div>
}
