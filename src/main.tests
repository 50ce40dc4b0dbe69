// Scenes run the real main on a simulated network, disk and clock.
import test_tabs { css, open_tab, role }
import server/scenarios
import server/scenarios { checkpoint, wait }
import ./account { joined, mailed_code, sign_in_by_form }  // `joined` is so that stet eval has it.

// Starts the server and runs a scene.
pub fn play(scene: fn()) {
  play_with(() => {}, scene)
}

// The same, but `before_start` runs each time that the server is about to start. Put any settings
// that the server needs here, as in "LIMIT=5".
pub fn play_with(before_start: fn(), scene: fn()) {
  settings: [Str] = [
    "ADMIN_EMAIL=coordinator@example.com",
    "ADMIN_PASSWORD=a-password",
    "SMTP={scenarios.mail_relay_address("smtp")}",
    "MAIL_FROM=app@example.com",
    "SITE_URL=https://app.example",
  ]

  scenarios.run(() => {
    before_start()
    main()
  }, settings: settings, scene)
}

test "README.md's example works, from an empty server to a fourth notice that's scheduled"
    with scenarios, test_tabs {
  play(() => {
    (office, since) = (open_tab("/"), checkpoint())
    sign_in_by_form(office, "coordinator", "a-password")
    office.click("People")
    office.click("Invite someone")
    office.type("Their name", "Anu")
    office.type("Their email", "anu@example.com")
    office.click("Invite")

    anu = open_tab("/reset#{mailed_code("anu", since)}", browser: "private window")
    anu.type("Password", "another-long-password")
    anu.click("Set password")
    anu.click("Sign in with it")
    sign_in_by_form(anu, "anu", "another-long-password")
    expect anu.is_visible("Namaste, Anu") and anu.count(css("article")) == 0

    office.click(role(:link, "Teams"))
    office.click("New team")
    office.type("Name", "Kitchen")
    office.click("Add team")
    office.type("People to add", "Anu")
    office.click(role(:option))
    office.click("Add to team")

    for title in ["Aprons", "Pots", "Knives", "Rota"] {
      office.click(role(:link, "Notices"))
      office.click("New notice")
      office.type("Title", title)
      if title != "Rota" { office.click("Post now") }
    }

    expect office.is_visible("1 of 1 is already full this week") and office.is_disabled("Post now")
    expect office.texts(css(".full-people .name")) == ["Anu"]
    office.click("Use that week")
    office.click("Schedule for 8–14 Mar")
    expect office.is_visible("It goes out on Monday 8 Mar.")

    wait(5s)
    expect anu.is_visible("3 of 3 required notices this week")
    expect anu.texts(css("h3")) == ["Aprons", "Pots", "Knives"]
  })
}
