// Where the coordinator says which time zone the temple is in.
import editing { Draft }
import widgets/toasts
import ./layout { Shell }
import ../../src/clock

view ClockScreen() at "/clock" in Shell {
  live clock = await Server.clock.settings()
  var draft = Draft.of(@clock.zone_name)

  <title>"The temple's clock"</title>
  <header>
    <hgroup>
      <h1>"The temple's clock"</h1>
      <p>"Everyone's week starts afresh at midnight between Sunday and Monday, by this clock."</p>
    </hgroup>
  </header>
  <form
    class="card slim"
    edits={edit @draft}
    key={1}
    on.submit={
      await Server.clock.set_zone(form)
      toasts.show("The temple's clock has been set.", kind: :success)
    }
  >
    <p>"At the temple it's now " <strong>{@clock.local_time}</strong> "."</p>
    <label>
      "Time zone"
      <select value={edit @draft}>
        for name in @clock.zone_names {
          <option value={name}>{name.replace("_", " ")}</option>
        }
      </select>
    </label>
    <button class="primary">"Set the clock"</button>
  </form>
}
