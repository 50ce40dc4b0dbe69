// One notice as a leader sees it, with who has acknowledged it.
import calls
import locale
import router
import extra/data_table
import widgets/dialog
import widgets/relative_time { RelativeTime }
import widgets/toasts
import ../../share/weeks
import ../../src/reminding
import ../../src/revising { Withdrawal }
import ../../src/tracking { NoticePage, Summary }
import ./layout { PersonName, Shell }
import ./notices_screen { Progress, StageBadges }
import ./remarks { ExceptionAnswer, ExceptionReason }

view NoticeScreen(id: Text) at "/notices/{id}" in Shell {
  live page = await Server.tracking.one(id)
  live notice = @page.summary

  <title>{@notice.title}</title>
  <header>
    <hgroup><h1>{@notice.title}</h1><p>"{@notice.author}, to {@notice.teams}"</p></hgroup>
    if @page.may_manage and @notice.stage is not :withdrawn { <Actions notice={@notice}/> }
  </header>
  <div class="columns top">
    <div class="card stack">
      <div class="row">
        <StageBadges notice={@notice}/>
        <span class="when muted">{timing(@page)}</span>
      </div>
      if not @page.body.is_blank() { <p class="message">{@page.body}</p> }
      if @page.exchange is some(exchange) {
        <ExceptionReason reason={exchange.reason}/>
        if exchange.answered_by is some(name) {
          <ExceptionAnswer
            coordinator={name}
            is_declined={@notice.stage is :declined}
            note={exchange.note}
          />
        }
      }
    </div>
    if @notice.week is not none and not @notice.is_optional { <Receipts page={@page}/> }
  </div>
}

view Actions(notice: Summary) {
  live decision = calls.deciding_on(Withdrawal {
    id: notice.id,
    posted_at: notice.posted_at,
    stage: notice.stage,
  })

  fn withdraw() {
    is_sure = await dialog.confirm(
      "Withdraw “{notice.title}”?",
      detail: effect_of_withdrawing(notice),
      accept: "Withdraw it",
      is_destructive: true,
    )
    if not is_sure { return }
    is_erased = notice.stage is not :out
    await Server.revising.withdraw(@decision.seen)
    if is_erased { router.replace("/notices") }
  }

  <button on.click={await withdraw()}>"Withdraw"</button>
  if notice.stage is not :out {
    <a class="button primary" href="/notices/{notice.id}/change">"Change"</a>
  }
}

fn effect_of_withdrawing(notice: Summary) -> Str {
  if notice.stage is not :out { return "No volunteer has seen it, so it will be deleted." }
  if notice.is_optional { return "It will be marked as withdrawn on everyone's board." }
  if notice.is_staggered {
    return "Nobody will have to acknowledge it. Those whose week hasn't come get their room back. For the rest, it still counts as one of their three."
  }

  "Nobody will have to acknowledge it. It has gone out, so it still counts as one of their three."
}

fn timing(page: NoticePage) -> Text {
  week = page.summary.week else return "Volunteers haven't seen it."
  match page.summary.stage {
    :scheduled => "It goes out on Monday {weeks.day_label(weeks.monday(week))}."
    else => "It went out {weeks.phrase(week, page.this_week)}."
  }
}

view Receipts(page: NoticePage) {
  live columns = [data_table.column("name", "Name"), data_table.column("acknowledged_at", "When")]
  live table = data_table.table(page.receipts, receipt => receipt.id, @columns)

  <div class="card stack">
    <div class="row">
      <h2>
        if page.may_manage { "Who it's for" } else { "On your teams" }
      </h2>
      <span class="end"><Progress notice={page.summary}/></span>
      if page.summary.stage is :out {
        <button on.click={await remind(page.summary.id)}>"Remind"</button>
      }
    </div>
    <data_table.Table
      table={@table}
      label="Acknowledgments"
      empty="Nobody has been asked."
      cards={false}
    >
      view cell(receipt, field) {
        if field == "name" {
          <div class="who"><PersonName name={receipt.name}/></div>
        } else if receipt.acknowledged_at is some(at) {
          <span class="status success"><RelativeTime at={at} is_past={true}/></span>
        } else if receipt.week_to_come is some(week) {
          <span class="status dated">
            <span>"To be asked " <span class="date">{weeks.dates(week)}</span></span>
          </span>
        } else if page.summary.stage is :out {
          if receipt.reminded_on is some(day) {
            <span class="status warning dated">
              <span>"Not yet, reminded " <span class="date">{weeks.day_label(day)}</span></span>
            </span>
          } else {
            <span class="status warning">"Not yet"</span>
          }
        }
      }
    </data_table.Table>
    if @table.page_count > 1 { <data_table.Footer table={@table}/> }
    if not page.not_asked.is_empty() {
      <p class="not-asked muted">
        "{locale.list(page.not_asked)} joined too late, or with no room, and can read it without acknowledging."
      </p>
    }
  </div>
}

fn remind(id: Str) {
  count = await Server.reminding.remind(id)
  if count == 0 {
    toasts.show("There's nobody to remind.")
  } else {
    toasts.show("Reminded {count.with_noun("person", "people")}.", kind: :success)
  }
}
