// Scenes run the real main on a simulated network, disk and clock.
import test_tabs { css, open_tab }
import server/scenarios { checkpoint }
import ./helpers {
  club_before_camp, club_in_july, mailed_code, people_named, replan, sign_in_by_form, signed_in,
}

// Starts the server and runs a scene.
pub fn play(scene: fn()) {
  scenarios.run(main, settings: scene_settings("admin@example.com"), scene)
}

pub fn scene_settings(admin_email: Str) -> List<Text> {
  [
    "ADMIN_EMAIL={admin_email}",
    "ADMIN_PASSWORD=a-password",
    "SMTP={scenarios.mail_relay_address("smtp")}",
    "MAIL_FROM=app@example.com",
    "SITE_URL=https://app.example",
  ]
}

test "README.md's example goes as it says" with scenarios, test_tabs {
  play(() => {
    (tab, since) = (open_tab("/"), checkpoint())
    sign_in_by_form(tab, "admin", "a-password")
    tab.click("Setup")
    tab.click("Add a detail")
    tab.type(css("#detail-label"), "Emergency contact")
    tab.type(css("#shelf-life"), "6")
    tab.click("Save detail")
    tab.click("People")
    tab.type("Their name", "Ann Lee")
    tab.type("Their email", "ann@example.com")
    tab.click("Invite")

    tab.visit("/reset#{mailed_code(since)}")
    tab.type("Password", "anns-own-password")
    tab.click("Set password")
    tab.click("Sign in with it")
    sign_in_by_form(tab, "ann", "anns-own-password")
    expect tab.is_visible("1 detail to check")
    tab.type("Emergency contact", "Pat Lee, 07700 900123")
    tab.click("Save Emergency contact")
    expect tab.is_visible("All done. Thank you!")

    tab.click("Sign out")
    sign_in_by_form(tab, "admin", "a-password")
    tab.click("Overview")
    expect tab.is_visible("1 of 2 to chase")
    tab.type("Whole club on", "2028-03-01")
    expect tab.is_visible("2 of 2 to chase")
    expect tab.is_visible("Emergency contact expires Sep 1, 2027, too early to ask")
  })
}

test "no screen panics at random presses" with scenarios, test_tabs {
  set_time_limit(3m)
  play(() => {
    club_in_july()
    signed_in("admin").open_tab(each("/", "/overview", "/people", "/setup")).run_random_steps(40)
  })
}

test "none of an event's screens panics at random presses" with scenarios, test_tabs {
  set_time_limit(3m)
  play(() => {
    camp = club_before_camp()
    address: Text = each("/overview?event_id={camp}", "/events/{camp}", "/events/{camp}/sheet")
    replan(camp, plan => plan.going = people_named(["admin", "ann", "ed"]))
    signed_in("admin").open_tab(address).run_random_steps(40)
  })
}
