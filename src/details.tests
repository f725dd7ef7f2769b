import test_tabs { css, role }
import server/scenarios
import ../share/replies { Inkless }
import ./helpers { invited, signed_in }
import ./main { play }

with scenarios

test "details are listed in the order that they were added, with their shelf lives" with test_tabs {
  play(() => {
    admin = signed_in("admin")
    _ = admin.send(Server.details.add(Question { label: "Emergency contact", shelf_life: 6 }))
    _ = admin.send(Server.details.add(Question { label: "Address", shelf_life: 36 }))
    tab = admin.open_tab("/setup")
    expect tab.texts(css(".detail strong")) == ["Emergency contact", "Address"]
    expect tab.texts(css(".detail .badge")) == ["6 months", "3 years"]
  })
}

test "two details can't have the same name, however it's written" {
  play(() => {
    admin = signed_in("admin")
    _ = admin.send(Server.details.add(Question { label: "Address" }))
    expect admin.send(Server.details.add(Question { label: " ADDRESS " })) fails e
      and e.message == "The club already keeps a detail with that name."
  })
}

test "a detail's name has to show, and look different from the others" {
  play(() => {
    (admin, boat) = (signed_in("admin"), Question { label: "Boat" })
    _ = admin.send(Server.details.add(Question { label: "Home address" }))
    id = admin.send(Server.details.add(boat))
    for inkless in Inkless.all {
      for text in ["{inkless.text}", "Home {inkless.text}address", "Home address{inkless.text}"] {
        question = Question { label: questions.Label.of(text) else continue }
        expect admin.send(Server.details.add(question)) fails e and e.field == "label"
        expect admin.send(Server.details.update(id, Edit.of(boat, question))) fails e
          and e.field == "label"
      }
    }
  })
}

test "a member isn't offered the list, and can't add to it" with test_tabs {
  play(() => {
    (ann, _) = invited("ann")
    expect signed_in("admin").open_tab("/").is_visible("Setup")
    expect not ann.open_tab("/").is_visible("Setup")
    expect ann.send(Server.details.add(Question { label: "Age" })) fails e and e.kind is :forbidden
  })
}

test "a secretary adds a multiple choice, and is told what's wrong with it" with test_tabs {
  play(() => {
    (sam, _) = invited("sam", :secretary)
    tab = sam.open_tab("/setup")
    tab.click("Add a detail")
    tab.type(css("#detail-label"), "Boat")
    tab.type("Kind of answer", "choice")
    tab.type("Options, one on each line", "Canoe\nCanoe")
    tab.type(css("#shelf-life"), "0")
    tab.click("Save detail")
    expect tab.is_visible("List at least two different options, in up to 1,000 characters.")
    expect tab.is_visible("Choose from 1 to 120 months.")

    tab.type("Options, one on each line", "Canoe\nKayak")
    tab.type(css("#shelf-life"), "18")
    tab.click("Save detail")
    expected = Question { label: "Boat", format: :choice("Canoe\nKayak"), shelf_life: 18 }
    expect sam.send(Server.details.list()).map(it => it.question) == [expected]
    expect not tab.is_visible("Save detail")
  })
}

test "a secretary takes a suggestion, edits it and removes it" with test_tabs {
  play(() => {
    tab = signed_in("admin").open_tab("/setup")
    tab.click("Add Emergency contact")
    expect tab.texts(css(".detail .badge")) == ["6 months"]
    expect not tab.is_visible("Add Emergency contact")

    tab.click("Edit Emergency contact")
    tab.type(css("#shelf-life"), "24")
    tab.click("Save detail")
    expect tab.texts(css(".detail .badge")) == ["2 years"]

    tab.click("Remove Emergency contact")
    tab.click("Cancel")
    expect tab.count(css(".detail")) == 1
    tab.click("Remove Emergency contact")
    tab.click(role(:button, "Remove and erase"))
    expect tab.count(css(".detail")) == 0
  })
}

test "a detail can be moved before another, or to the end" {
  play(() => {
    admin = signed_in("admin")
    labels: List<questions.Label> = ["A", "B", "C"]
    ids = labels.map(label => admin.send(Server.details.add(Question { label })))
    admin.send(Server.details.move(ids[2], ids[0]))
    expect admin.send(Server.details.list()).map(it => it.question.label) == ["C", "A", "B"]
    admin.send(Server.details.move(ids[0], none))
    expect admin.send(Server.details.list()).map(it => it.question.label) == ["C", "B", "A"]
  })
}

test "a secretary's old screen can't undo or remove what another has changed" {
  play(() => {
    (admin, (sam, _)) = (signed_in("admin"), invited("sam", :secretary))
    question = Question { label: "Address" }
    id = admin.send(Server.details.add(question))
    _ = admin.send(Server.details.update(id, Edit.of(question, Question { label: "Town" })))

    late_edit = Server.details.update(id, Edit.of(question, Question { label: "Street" }))
    expect sam.send(late_edit) fails e and e.code == "changed_elsewhere"
    late_removal = Server.details.remove(Seen.of(ListedDetail { id, question }))
    expect sam.send(late_removal) fails e and e.code == "changed_elsewhere"
  })
}

test "a secretary reorders the details with the keys" with test_tabs {
  play(() => {
    admin = signed_in("admin")
    _ = admin.send(Server.details.add(Question { label: "Town" }))
    _ = admin.send(Server.details.add(Question { label: "Boat" }))
    tab = admin.open_tab("/setup")
    tab.press_in("Move Town", "space")
    tab.press("down")
    tab.press("space")
    expect tab.texts(css(".detail strong")) == ["Boat", "Town"]
    tab.click("To check")
    expect tab.texts(css(".entry h2")) == ["Boat", "Town"]
  })
}
