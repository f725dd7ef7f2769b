// Scenes run the real main on a simulated network, disk and clock.
import test_tabs
import server/scenarios
import ./helpers { club_before_camp, club_in_july, people_named, replan, signed_in }

// Starts the server and runs a scene.
pub fn play(scene: fn()) {
  scenarios.run(main, settings: scene_settings("admin@example.com"), scene)
}

pub fn scene_settings(admin_email: Str) -> List<Text> {
  [
    "ADMIN_EMAIL={admin_email}",
    "ADMIN_PASSWORD=a-password",
    "SMTP={scenarios.mail_relay_address("smtp")}",
    "MAIL_FROM=app@example.com",
    "SITE_URL=https://app.example",
  ]
}

test "no screen panics at random presses" with scenarios, test_tabs {
  set_time_limit(3m)
  play(() => {
    club_in_july()
    signed_in("admin").open_tab(each("/", "/overview", "/people", "/setup")).run_random_steps(40)
  })
}

test "none of an event's screens panics at random presses" with scenarios, test_tabs {
  set_time_limit(3m)
  play(() => {
    camp = club_before_camp()
    address: Text = each("/overview?event_id={camp}", "/events/{camp}", "/events/{camp}/sheet")
    replan(camp, plan => plan.going = people_named(["admin", "ann", "ed"]))
    signed_in("admin").open_tab(address).run_random_steps(40)
  })
}
