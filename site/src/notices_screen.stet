// A leader's list of the notices to their teams.
import icons { Icon }
import extra/data_table
import ../../share/weeks
import ../../share/weeks { Week }
import ../../src/tracking { Summary }
import ./layout { Shell }

view NoticesScreen(before: Week? = none) at "/notices" in Shell {
  live list = await Server.tracking.list(before)
  live columns = [
    data_table.column("title", "Notice", cell_class: "wrap", also_shows: ["teams", "author"]),
    data_table.column("week", "Week", searchable: false),
    data_table.column("stage", "Status", searchable: false),
    data_table.column("progress", "Acknowledged", has_data: false),
  ]
  live table = data_table.table(@list.notices, notice => notice.id, @columns)

  <title>"Notices"</title>
  <header>
    <hgroup>
      <h1>"Notices"</h1>
      <p>"What your teams have been sent, and what's still to go out."</p>
    </hgroup>
    <a class="button primary" href="/notices/new"><Icon name={icons.plus}/>"New notice"</a>
  </header>
  <div class="card stack">
    if not @list.notices.is_empty() { <div class="row"><data_table.Search table={@table}/></div> }
    <data_table.Table table={@table} label="Notices" empty="There are no notices for these weeks.">
      view cell(notice, field) {
        match field {
          "title" => {
            <a class="row-link title" href="/notices/{notice.id}">{notice.title}</a>
            <small class="muted">"{notice.teams} · {notice.author}"</small>
          }
          "week" => if notice.week is some(week) { {weeks.dates(week)} }
          "stage" => <StageBadges notice={notice}/>
          else => <Progress notice={notice}/>
        }
      }
    </data_table.Table>
    if @table.page_count > 1 { <data_table.Footer table={@table}/> }
  </div>
  <div class="row">
    if before is not none { <a href="/notices">"Latest notices"</a> }
    if @list.earlier is some(week) {
      <a class="end" href="/notices?before={week}">"Earlier notices"</a>
    }
  </div>
}

pub view StageBadges(notice: Summary) {
  <span class="badges">
    match notice.stage {
      :awaiting => <span class="badge warning">"With the coordinator"</span>
      :declined => <span class="badge danger">"Exception declined"</span>
      :scheduled => <span class="badge hue-1">"Scheduled"</span>
      :out => <span class="badge success">"Posted"</span>
      :withdrawn => <span class="badge">"Withdrawn"</span>
    }
    if notice.is_optional { <span class="badge">"Optional"</span> }
    if notice.is_staggered { <span class="badge">"Staggered"</span> }
    if notice.is_urgent { <span class="badge danger">"Urgent"</span> }
  </span>
}

pub view Progress(notice: Summary) {
  if notice.stage is :scheduled and not notice.is_optional {
    <span class="count muted">"{notice.asked + notice.later} will be asked"</span>
  } else if notice.asked > 0 {
    <span class="count">
      <progress value={notice.acknowledged} max={notice.asked} aria-hidden="true"></progress>
      "{notice.acknowledged} of {notice.asked}"
      if notice.later > 0 { ", and {notice.later} to be asked later" }
    </span>
  } else if notice.later > 0 {
    <span class="count muted">"{notice.later} to be asked later"</span>
  }
}
