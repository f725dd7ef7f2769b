import test_tabs { css }
import time
import server/scenarios
import ../share/freshness { date }
import ./account { UserName }
import ./events { Plan }
import ./helpers { invited, signed_in }
import ./main { play }
import ./people

test "today is the date where the club is" {
  noon = time.parse("2027-03-01T12:00:00Z") else panic("that's a time")
  expect "{Club {}.today(noon)}" == "2027-03-01"
  expect "{Club { time_zone: "Pacific/Auckland" }.today(noon)}" == "2027-03-02"
}

test "a secretary names the club and picks its time zone" with scenarios, test_tabs {
  play(() => {
    admin = signed_in("admin")
    tab = admin.open_tab("/setup")
    tab.type("Club name", "Otter Canoe Club")
    tab.type("Time zone", "new york")
    tab.click("America/New_York")
    tab.click("Save club")
    expect admin.send(Server.club.settings()).time_zone == "America/New_York"
    expect invited("ann").0.open_tab("/").texts(css(".brand")) == ["Otter Canoe Club"]
  })
}

test "a time zone that doesn't exist is refused" with scenarios {
  play(() => {
    change =
      Edit.of(Settings { name: "Our club" }, Settings { name: "Otters", time_zone: "Atlantis" })
    expect signed_in("admin").send(Server.club.update(change)) fails e
      and e.message == "Choose a time zone from the list."
  })
}

test "a club, an event and a person each need a name that shows" with scenarios {
  play(() => {
    admin = signed_in("admin")
    renamed = Edit.of(Settings { name: "Our club" }, Settings { name: "\u{200e}" })
    plan = Plan { name: "\u{200e}", day: date("2027-04-01") }
    for reply in [
      admin.post_call(Server.club.update(renamed)),
      admin.post_call(Server.events.add(plan)),
      admin.post_call(Server.account.rename(Edit<UserName>.of("Admin", "\u{200e}"))),
      admin.post_call(Server.people.invite("\u{200e}", "ann@example.com", :member)),
      admin.post_call(Server.people.invite_list("\u{200e}, ann@example.com")),
    ] {
      expect reply.status() == 400 and reply.body.contains("a name")
    }
  })
}
