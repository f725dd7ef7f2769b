import tasks
import test_tabs { css }
import server/scenarios { checkpoint, kill, last_as_reply, set_peer, start, wait }
import ../share/freshness { date }
import ./helpers {
  club_in_july, club_with_little_to_declare, invited, jump_to, keep, mail_counts, mark_as_left,
  reconfirm, remind_automatically, signed_in,
}
import ./main { play }
import ./people

with scenarios, test_tabs

test "a reminder goes to those with something to check, and names it without quoting it" {
  play(() => {
    club_in_july()
    (tab, since) = (signed_in("admin").open_tab("/overview?day=2027-08-14"), checkpoint())
    tab.click("Remind 3 members")
    tab.click("Send reminders")
    expect tab.is_visible("Sending 3 reminders.") and tab.is_disabled("Nobody to remind")
    expect tab.texts(css(".person small")) == List.filled(3, Text("Reminded Jul 1, 2027"))
    expect mail_counts(since) == [1, 1, 0, 0, 0]
    expect last_as_reply(since.outgoing_calls("MAIL bo@example.com")).body.lines() == [
      "Hello bo,",
      "",
      "Please check 1 detail before August 14, 2027:",
      "- Contact",
      "",
      "https://app.example/before/2027-08-14",
      "",
      "Thank you,",
      "Our club",
    ]
  })
}

test "two secretaries who remind at once send one email, and another can go tomorrow" {
  play(() => {
    club_in_july()
    secretaries = [signed_in("admin"), invited("sam", :secretary).0]
    since = checkpoint()
    _ = tasks.map_index(2, i => secretaries[i].post_call(Server.reminders.send(none)))
    expect mail_counts(since) == [1, 0, 0, 0, 0]
    expect last_as_reply(since.outgoing_calls("MAIL ann")).body.lines().has("https://app.example/")
    jump_to("2027-07-02")
    _ = secretaries[0].send(Server.reminders.send(none))
    expect mail_counts(since) == [2, 0, 0, 0, 0]
  })
}

test "nobody is reminded who has left or hasn't joined, and a member can't remind anyone" {
  play(() => {
    keep("Town", 6)
    (admin, (ann, _), _) = (signed_in("admin"), invited("ann"), invited("bo"))
    mark_as_left(admin, "bo")
    admin.send(Server.people.invite("cy", "cy@example.com", :member))
    wait(20s)
    since = checkpoint()
    expect ann.send(Server.reminders.send(none)) fails e and e.kind is :forbidden
    expect admin.send(Server.reminders.send(none)) == 2
    expect mail_counts(since) == [1, 0, 0, 0, 0]
  })
}

test "a reminder outlasts an outage and a restart, unless it's answered meanwhile" {
  play(() => {
    club_in_july()
    set_peer("smtp", :down)
    _ = signed_in("admin").send(Server.reminders.send(date("2027-08-14")))
    wait(5s)
    reconfirm(signed_in("ann"), "Contact")
    kill()
    since = checkpoint()
    set_peer("smtp", :ok)
    start([])
    wait(2m)
    expect mail_counts(since) == [0, 1, 0, 0, 0]
  })
}

test "automatic reminders wait to be switched on, and then repeat every two weeks" {
  play(() => {
    club_in_july()
    since = checkpoint()
    jump_to("2027-07-02")
    expect mail_counts(since) == [0, 0, 0, 0, 0]

    remind_automatically()
    for (day, count) in [("2027-07-03", 1), ("2027-07-16", 1), ("2027-07-17", 2)] {
      jump_to(day)
      expect mail_counts(since) == [count, 0, 0, 0, 0]
    }
  })
}

test "an automatic reminder waits two weeks after a secretary's" {
  play(() => {
    club_with_little_to_declare()
    (admin, since) = (signed_in("admin"), checkpoint())
    expect admin.send(Server.reminders.send(none)) == 2
    expect mail_counts(since) == [0, 0, 0, 1, 0] and since.outgoing_calls("MAIL admin@").size == 1

    remind_automatically()
    for day in 3..=16 {
      jump_to("2027-08-{day.zero_pad(2)}")
      expect mail_counts(since) == [0, 0, 0, if day < 16 { 1 } else { 2 }, 0]
    }

    expect last_as_reply(since.outgoing_calls("MAIL di@")).body.lines()[2..7]
      == ["Please check 3 details:", "- Contact", "- Allergies", "- Diet", ""]
  })
}

test "nobody is reminded about a detail that it's too early to ask for" {
  play(() => {
    club_in_july()
    since = checkpoint()
    _ = signed_in("admin").send(Server.reminders.send(date("2028-07-01")))
    expect mail_counts(since) == [1, 0, 0, 0, 0]
  })
}
