// A member's form and their list of details, through the page.
import calls { Edit }
import test_tabs { BrowserTab, css }
import server/scenarios { kill, start, wait }
import ../share/questions { Format }
import ../share/replies { ReplyText }
import ./helpers { answer, ask, invited, jump_to, keep, saved, sign_in_by_form, signed_in }
import ./main { play }

with scenarios, test_tabs

test "the form holds only what's expired or blank, and each card is saved by itself" {
  play(() => {
    keep("Contact", 6)
    keep("Address", 36)
    keep("Doctor", 3)
    keep("Diet", 24)
    (ann, _) = invited("ann")
    answer(ann, "Contact", "Mum")
    answer(ann, "Address", "1 Quay St")
    answer(ann, "Doctor", "Dr Shah")
    jump_to("2027-09-01")

    tab = signed_in("ann").open_tab("/")
    expect tab.texts(css("h1")) == ["3 details to check"]
    expect tab.texts(css(".entry h2")) == ["Contact", "Doctor", "Diet"]
    expect tab.texts(css(".standing")) == ["Expired", "Expired", "Blank"]

    tab.click("Still correct: Contact")
    expect tab.is_visible("2 details to check") and tab.is_visible("1 of 3 done")
    expect tab.texts(css(".shelf-life small")) == [
      "Confirmed Sep 1, 2027",
      "Expires Mar 1, 2028",
      "Confirmed Mar 1, 2027",
      "Expired Jun 1, 2027",
    ]

    tab.click("Change Doctor")
    expect tab.value("Doctor") == "Dr Shah" and tab.is_focused("Doctor")
    tab.type("Doctor", "Dr Roy")
    tab.click("Save Doctor")
    tab.type("Diet", "Vegan")
    tab.click("Save Diet")
    expect tab.texts(css(".reply")) == ["Mum", "Dr Roy", "Vegan"]
    expect tab.is_visible("All done. Thank you!")
    expect tab.is_visible("Your next check is on December 1, 2027.")

    kill()
    start([])
    tab.reload()
    expect tab.is_visible("You're up to date") and tab.count(css(".entry")) == 0
  })
}

test "a new member picks an option, declares nothing, and is told of a mistake" {
  play(() => {
    for question in [
      Question { label: "Boat", format: :choice("Canoe\nKayak") },
      Question { label: "Allergies", format: :paragraph, allows_nothing: true },
      Question { label: "Mobile", format: :phone },
    ] {
      _ = signed_in("admin").send(Server.details.add(question))
    }

    tab = invited("ann").0.open_tab("/")
    tab.click("Save Boat")
    expect tab.is_visible("This is required.")
    tab.click("Kayak")
    tab.click("Save Boat")
    tab.click("Nothing to declare: Allergies")
    expect not tab.is_visible("Nothing to declare: Mobile")
    tab.click("Save Mobile")
    expect tab.is_visible("Enter an answer of up to 1,000 characters.")
    tab.type("Mobile", "077")
    tab.click("Save Mobile")
    expect tab.is_visible("Enter a whole phone number.") and tab.value("Mobile") == "077"
    expect tab.texts(css(".reply")) == ["Kayak", "Nothing to declare"]
  })
}

test "an answer that's blank or too long is refused at its field, which gets the focus" {
  play(() => {
    ask(Question { label: "Town", format: each(Format.line, Format.paragraph) })
    (ann, _) = invited("ann")
    tab = ann.open_tab("/")
    typed: Text = each("", " ", "\u{a0}", "x".repeat(1_001))
    tab.type("Town", typed)
    tab.click("Save Town")
    expect tab.texts(css(".field-error")) == ["Enter an answer of up to 1,000 characters."]
    expect tab.is_focused("Town") and tab.value("Town") == typed and saved(ann, "Town") == "blank"
  })
}

test "an address keeps its lines on the way to the server, and back to its field" {
  play(() => {
    _ = signed_in("admin")
      .send(Server.details.add(Question { label: "Address", format: :paragraph }))
    (ann, _) = invited("ann")
    tab = ann.open_tab("/")
    tab.type("Address", "1 Quay St\nHull")
    tab.click("Save Address")
    expect saved(ann, "Address") == "1 Quay St\nHull, 2027-03-01"
    tab.click("Change Address")
    expect tab.value("Address") == "1 Quay St\nHull"
  })
}

test "a confirmation that arrives after a correction is refused, and the screen catches up" {
  play(() => {
    keep("Town", 6)
    answer(invited("ann").0, "Town", "Hull")
    jump_to("2027-10-01")
    ann = signed_in("ann")
    (laptop, phone) = (ann.open_tab("/"), ann.open_tab("/", browser: "phone"))
    phone.click("Change Town")
    phone.type("Town", "York")

    laptop.set_network(:late_request(3s))
    laptop.click("Still correct: Town")
    phone.click("Save Town")
    wait(15s)
    expect laptop.has_text(css("body"), "changed since you saw it")
    expect laptop.texts(css(".reply")) == ["York"] and saved(ann, "Town") == "York, 2027-10-01"
  })
}

test "a correction that arrives while I'm typing is shown before mine can replace it" {
  play(() => {
    keep("Town", 6)
    (ann, _) = invited("ann")
    answer(ann, "Town", "Hull")
    tab = ann.open_tab("/my-details")
    tab.click("Change Town")
    tab.type("Town", "Bath")
    answer(ann, "Town", "York")
    wait(5s)

    tab.click("Save Town")
    expect tab.has_text(css("body"), "has changed since") and tab.texts(css(".reply")) == ["York"]
    expect saved(ann, "Town") == "York, 2027-03-01"
    tab.click("Save Town")
    expect saved(ann, "Town") == "Bath, 2027-03-01"
  })
}

test "typing that waited through a sign-in doesn't overwrite a correction from meanwhile" {
  play(() => {
    keep("Town", 6)
    (ann, _) = invited("ann")
    answer(ann, "Town", "Hull")
    laptop = ann.open_tab("/my-details")
    laptop.click("Change Town")
    laptop.type("Town", "Bath")

    jump_to("2027-05-01")
    wait(10s)
    phone = signed_in("ann")
    answer(phone, "Town", "York")
    sign_in_by_form(laptop, "ann", "a-password")
    wait(5s)
    laptop.click("Save Town")
    expect saved(phone, "Town") == "York, 2027-05-01"
  })
}

test "an answer whose reply is lost is saved, and isn't taken for an old screen's" {
  play(() => {
    keep("Town", 6)
    tab = invited("ann").0.open_tab("/")
    tab.type("Town", "Hull")
    tab.set_network(each(:lost_request(1), :lost_reply(1), :repeat(5s)))
    tab.click("Save Town")
    wait(45s)
    expect tab.is_visible("All done. Thank you!") and not tab.has_text(css("body"), "changed since")
  })
}

test "my details show how far each has aged, and I can confirm one early" {
  play(() => {
    keep("Contact", 1)
    keep("Address", 12)
    (ann, _) = invited("ann")
    answer(ann, "Contact", "Mum")
    answer(ann, "Address", "1 Quay St")
    answer(invited("bo").0, "Contact", "Dad")
    jump_to("2027-03-21")

    tab = ann.open_tab("/my-details")
    expect tab.texts(css(".reply")) == ["Mum", "1 Quay St"]
    expect tab.attribute(css(".entry:first-child .bar span"), "style") == "width: 64%;"
    expect tab.attribute(css(".entry:last-child .bar span"), "style") == "width: 5%;"
    tab.click("Still correct: Address")
    expect saved(ann, "Address") == "1 Quay St, 2027-03-21"
    expect saved(ann, "Contact") == "Mum, 2027-03-01"
  })
}

test "a club with no details says so" {
  play(() => {
    tab = invited("ann").0.open_tab(each("/", "/my-details"))
    expect tab.is_visible("The club hasn't listed any details yet.")
  })
}

test "an answer that no longer fits its question has to be replaced" {
  play(() => {
    id = keep("Boat", 12)
    answer(invited("ann").0, "Boat", "Raft")
    jump_to("2028-03-01")
    edited = Question { label: "Boat", format: :choice("Canoe\nKayak") }
    _ = signed_in("admin")
      .send(Server.details.update(id, Edit.of(Question { label: "Boat" }, edited)))

    tab = signed_in("ann").open_tab("/")
    expect tab.is_visible("The question has changed, so this answer no longer fits.")
    expect tab.texts(css(".entry button")) == ["Save"]
  })
}

// Returns Ann's screen, once the secretary has changed the kind of answer that she gave in lines.
fn after_reformatting(text: ReplyText, format: Format) -> BrowserTab {
  (admin, (ann, _)) = (signed_in("admin"), invited("ann"))
  question = Question { label: "Home", format: :paragraph }
  id = admin.send(Server.details.add(question))
  answer(ann, "Home", text)
  _ = admin.send(Server.details.update(id, Edit.of(question, Question { ..question, format })))
  ann.open_tab("/my-details")
}

test "an address that now has to fit on one line has commas between its lines" {
  play(() => {
    tab = after_reformatting("Flat 2\n14 Quay St\n\nHull", :line)
    tab.click("Save Home")
    expect tab.texts(css(".reply")) == ["Flat 2, 14 Quay St, Hull"]
  })
}

test "a saved answer with any line break or a NUL no longer fits one line, and one press mends it" {
  play(() => {
    text: ReplyText = each("a\rb", "a\u{0}b", "a\u{2028}b")
    tab = after_reformatting(text, :line)
    expect tab.texts(css(".standing")) == ["No longer fits"]
    tab.click("Save Home")
    expect tab.texts(css(".reply")) == ["a, b"] and tab.texts(css(".standing")) == ["Up to date"]
  })
}

test "every kind of text field starts with the saved answer's words, each apart from the next" {
  set_time_limit(2m)
  play(() => {
    words: List<Str> = ["01482", "123456", "evenings"]
    text = words.join(each(" ", "\n", "\r\n", "\r", ",\n", " \n\n "))
    format = each(Format.line, Format.paragraph, Format.phone, Format.email)
    tab = after_reformatting(ReplyText.of(text) else panic("that's short enough"), format)
    if tab.is_visible("Change Home") { tab.click("Change Home") }
    expect tab.value("Home").replace(",", "").words().list() == words
  })
}
