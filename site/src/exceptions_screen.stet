// Where the coordinator answers requests to go past the limit.
import calls
import locale
import widgets/relative_time { RelativeTime }
import widgets/toasts
import ../../share/limit { weekly_limit }
import ../../src/exceptions { Request }
import ./layout { Field, Shell }
import ./notices_screen { StageBadges }
import ./remarks { ExceptionReason }
import ./room_panel { FullPeople }

view ExceptionsScreen() at "/exceptions" in Shell {
  live requests = await Server.exceptions.list()

  <title>"Exceptions"</title>
  <header>
    <hgroup>
      <h1>"Exceptions"</h1>
      <p>"Only you can take anyone past {weekly_limit} required notices in a week."</p>
    </hgroup>
  </header>
  if @requests.waiting.is_empty() { <p class="empty card">"Nobody is waiting for an answer."</p> }
  for request in @requests.waiting { <RequestCard request={request}/> }
  if not @requests.answered.is_empty() {
    <h2>"Recent answers"</h2>
    <ul class="list answered">
      for notice in @requests.answered {
        <li>
          <div>
            <a href="/notices/{notice.id}">{notice.title}</a>
            <small>"{notice.author}, to {notice.teams}"</small>
          </div>
          <StageBadges notice={notice}/>
        </li>
      }
    </ul>
  }
}

view RequestCard(request: Request) {
  live decision = calls.deciding_on(request)
  var note = ""

  <article class="card">
    <div class="stack">
      <hgroup>
        <h2>{request.title}</h2>
        <p>
          "{request.author}, to {locale.list(request.teams)} · "
          <RelativeTime at={request.asked_at} is_past={true}/>
        </p>
      </hgroup>
      if not request.body.is_blank() { <p class="message">{request.body}</p> }
      <ExceptionReason reason={request.reason}/>
    </div>
    <div class="stack">
      <h3>{effect(request)}</h3>
      if not request.full.is_empty() { <FullPeople people={request.full} extra={1}/> }
      <Field label="Note to {request.author} (optional)" maxlength="500" value={edit @note}/>
      <div class="row">
        <button
          class="primary"
          aria-label="Grant {request.title}"
          on.click={
            await Server.exceptions.grant(@decision.seen, @note)
            toasts.show("The notice has gone out.", kind: :success)
          }
        >
          "Grant and post now"
        </button>
        <button
          aria-label="Decline {request.title}"
          on.click={await Server.exceptions.decline(@decision.seen, @note)}
        >
          "Decline"
        </button>
      </div>
    </div>
  </article>
}

fn effect(request: Request) -> Text {
  if request.full.is_empty() { return "Everyone now has room for it this week" }
  "This takes {request.full.size.with_noun("person", "people")} past {weekly_limit} this week"
}
