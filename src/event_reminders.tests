// Each event has reminders of its own.
import calls { Edit }
import tasks
import test_tabs { css }
import server/scenarios { Checkpoint, checkpoint, kill, last_as_reply, set_peer, start, wait }
import ../share/freshness { date }
import ./club { Settings }
import ./helpers {
  club_before_camp, details_named, invited, jump_to, mail_counts, mark_as_left, people_named,
  plan_dinner, remove_event, replan, signed_in,
}
import ./main { play }
import ./reminders

with scenarios, test_tabs

fn remind(event_id: Text?) -> ignorable Int {
  signed_in("admin").send(Server.reminders.send(none, event_id: event_id))
}

// Runs the steps while the relay is down, and returns a checkpoint from when it came back.
fn during_outage(steps: fn()) -> Checkpoint {
  set_peer("smtp", :down)
  steps()
  kill()
  since = checkpoint()
  set_peer("smtp", :ok)
  start([])
  wait(15m)
  since
}

test "it goes to those going who have something on its form, and names the event" {
  play(() => {
    camp = club_before_camp()
    (tab, since) = (signed_in("admin").open_tab("/overview?event_id={camp}"), checkpoint())
    tab.click("Remind 2 members")
    tab.click("Send reminders")
    expect tab.is_disabled("Nobody to remind") and remind(camp) == 0
    expect tab.texts(css(".person small"))
      == ["Reminded Aug 2, 2027", "Reminded Aug 2, 2027", "Invited, but hasn't joined"]
    expect mail_counts(since) == [1, 1, 0, 0, 0]
    expect last_as_reply(since.outgoing_calls("MAIL bo@")).body.lines() == [
      "Hello bo,",
      "",
      "Please check 2 details for Camp (August 30, 2027 to September 3, 2027):",
      "- Contact",
      "- Medical",
      "",
      "https://app.example/events/{camp}",
      "",
      "Thank you,",
      "Our club",
    ]
  })
}

test "another event's reminder and the whole club's can go on the same day" {
  play(() => {
    remind(club_before_camp())
    wait(20s)
    (tab, since) = (signed_in("admin").open_tab("/overview?event_id={plan_dinner()}"), checkpoint())
    expect tab.count(css(".person")) == 2 and tab.count(css(".person small")) == 0
    tab.click("Remind 2 members")
    tab.click("Send reminders")
    expect mail_counts(since) == [0, 1, 0, 1, 0]
    expect last_as_reply(since.outgoing_calls("MAIL di@")).body.lines()[2..4]
      == ["Please check 1 detail for Dinner (September 3, 2027):", "- Address"]

    remind(none)
    expect mail_counts(since) == [0, 2, 0, 2, 0]
  })
}

test "it neither delays an automatic reminder, nor waits for one" {
  play(() => {
    (camp, admin, since) = (club_before_camp(), signed_in("admin"), checkpoint())
    wait(20s)
    off = admin.send(Server.club.settings())
    _ = admin.send(Server.club.update(Edit.of(off, Settings {
      ..off,
      reminds_automatically: true,
    })))

    remind(camp)
    expect mail_counts(since) == [1, 1, 0, 0, 0]
    jump_to("2027-08-03")
    expect mail_counts(since) == [1, 2, 0, 1, 0]
    remind(camp)
    expect mail_counts(since) == [2, 3, 0, 1, 0]
  })
}

test "two secretaries who send it at once send one email each to Ann and Bo" {
  play(() => {
    sending = Server.reminders.send(none, event_id: club_before_camp())
    secretaries = [signed_in("admin"), invited("sam", :secretary).0]
    since = checkpoint()
    _ = tasks.map_index(2, i => secretaries[i].post_call(sending))
    expect mail_counts(since) == [1, 1, 0, 0, 0]
  })
}

test "waiting emails don't replace each other, and none goes to someone who was taken off" {
  play(() => {
    (camp, dinner, also_whole_club) = (club_before_camp(), plan_dinner(), each(false, true))
    since = during_outage(() => {
      remind(camp)
      if also_whole_club { remind(none) }
      remind(dinner)
      replan(camp, plan => plan.going = people_named(["bo", "cy", "ed"]))
    })

    expect mail_counts(since) == if also_whole_club { [0, 3, 0, 2, 0] } else { [0, 2, 0, 1, 0] }
  })
}

test "a waiting email isn't sent if its event is removed or over, or its member has left" {
  play(() => {
    (camp, change) = (club_before_camp(), each("removed", "over", "left"))
    jump_to("2027-09-03")
    admin = signed_in("admin")
    since = during_outage(() => {
      expect remind(camp) == 2
      match change {
        "removed" => remove_event(camp)
        "over" => jump_to("2027-09-04", clock: "00:00")
        else => mark_as_left(admin, "ann")
      }
    })

    expect mail_counts(since) == [0, if change == "left" { 1 } else { 0 }, 0, 0, 0]
  })
}

test "an event has one waiting email for each member, which tells of it as it is by then" {
  play(() => {
    camp = club_before_camp()
    since = during_outage(() => {
      remind(camp)
      jump_to("2027-08-03")
      expect remind(camp) == 2
      replan(camp, plan => {
        plan.until = date("2027-09-02")
        plan.needs = details_named(["Medical"])
      })
    })

    expect mail_counts(since) == [1, 0, 0, 0, 0]
    expect last_as_reply(since.outgoing_calls("MAIL ann@")).body.lines()[2]
      == "Please check 1 detail for Camp (August 30, 2027 to September 2, 2027):"
  })
}

test "if the event is removed while a secretary is confirming, the whole club isn't reminded" {
  play(() => {
    camp = club_before_camp()
    (tab, since) = (signed_in("admin").open_tab("/overview?event_id={camp}"), checkpoint())
    tab.click("Remind 2 members")
    remove_event(camp)
    wait(10s)
    tab.click("Send reminders")
    expect tab.has_text(css("body"), "That event is over, or has been removed.")
    expect mail_counts(since) == [0, 0, 0, 0, 0]
  })
}
