import test_tabs { css }
import server/scenarios { anonymous }
import ./helpers { answer, club_in_july, invited, keep, mark_as_left, saved, signed_in }
import ./main { play }

with scenarios, test_tabs

test "a secretary opens a member from the overview, and reads their answers" {
  play(() => {
    club_in_july()
    tab = signed_in("admin").open_tab("/overview")
    tab.click("ann")
    expect tab.texts(css(".reply")) == ["ann's mum", "1 Quay St"]
    expect tab.texts(css(".standing")) == ["Expired", "Up to date"]
    expect tab.count(css("main button")) == 0
  })
}

test "a member can't open, download or erase another's answers" {
  play(() => {
    ((_, ann_id), (bo, _)) = (invited("ann"), invited("bo"))
    expect bo.send(Server.records.of_member(ann_id)) fails e and e.kind is :forbidden
    expect bo.send(Server.records.erase(ann_id)) fails e and e.kind is :forbidden
    expect bo.get("/member-details.csv").status() == 403
    expect anonymous().get("/member-details.csv").status() == 401
  })
}

test "someone's answers can be erased only once they've left, and nobody else's go" {
  play(() => {
    keep("Town", 6)
    (admin, (ann, ann_id), (bo, _)) = (signed_in("admin"), invited("ann"), invited("bo"))
    answer(ann, "Town", "Hull")
    answer(bo, "Town", "York")
    expect admin.send(Server.records.erase(ann_id)) fails e
      and e.message == "They're still a member, so their answers stay."

    mark_as_left(admin, "ann")
    tab = admin.open_tab("/people/{ann_id}")
    tab.click("Erase their answers")
    tab.click("Erase")
    expect tab.texts(css(".standing")) == ["Blank"] and saved(bo, "Town") == "York, 2027-03-01"
  })
}
