import calls { Edit }
import tasks
import server/scenarios { anonymous }
import ../share/questions { Question }
import ./club { Settings }
import ./details { ListedDetail }
import ./helpers {
  answer, due_labels, entry_for, invited, jump_to, keep, let_back_in, mark_as_left, reconfirm,
  saved, signed_in,
}
import ./main { play }
import ./records

with scenarios

test "each answer expires by its own date, and confirming one refreshes no other" {
  play(() => {
    keep("Contact", 6)
    keep("Doctor", 6)
    for name in ["ann", "bo"] {
      (member, _) = invited(name)
      expect due_labels(member) == ["Contact", "Doctor"]
      answer(member, "Contact", "Mum")
      answer(member, "Doctor", "Dr Shah")
    }

    jump_to("2027-08-31", clock: "23:50")
    ann = signed_in("ann")
    expect due_labels(ann).is_empty()
    jump_to("2027-09-01", clock: "00:00")
    expect due_labels(ann) == ["Contact", "Doctor"]

    reconfirm(ann, "Contact")
    expect saved(ann, "Contact") == "Mum, 2027-09-01"
    expect saved(ann, "Doctor") == "Dr Shah, 2027-03-01" and due_labels(ann) == ["Doctor"]
    expect due_labels(signed_in("bo")) == ["Contact", "Doctor"]
  })
}

test "answers are dated, and expire, by the club's clock" {
  play(() => {
    auckland = Settings { name: "Our club", time_zone: "Pacific/Auckland" }
    _ = signed_in("admin")
      .send(Server.club.update(Edit.of(Settings { name: "Our club" }, auckland)))
    keep("Town", 1)
    (ann, _) = invited("ann")
    jump_to("2027-03-01", clock: "12:00")
    answer(ann, "Town", " Napier ")
    expect saved(ann, "Town") == "Napier, 2027-03-02"
    jump_to("2027-04-01", clock: "11:00")
    expect due_labels(signed_in("ann")) == ["Town"]
  })
}

test "a correction is saved as it was typed, apart from blank space at its ends" {
  play(() => {
    _ = signed_in("admin")
      .send(Server.details.add(Question { label: "Address", format: :paragraph }))
    (ann, _) = invited("ann")
    address = "Flat  2,\tÉcluse & <Quay>\n\n  Hull \r\nHU1 1aa."
    answer(
      ann,
      "Address",
      ReplyText.of("\n\u{a0} {address} \r\n") else panic("that's short enough"),
    )
    expect saved(ann, "Address") == "{address}, 2027-03-01"
  })
}

test "a screen from before its question was edited can't confirm or correct" {
  play(() => {
    id = keep("Town", 12)
    (ann, _) = invited("ann")
    answer(ann, "Town", "Hull")
    old_screen = Seen.of(entry_for(ann, "Town").snapshot)
    change = Edit.of(Question { label: "Town" }, Question { label: "Town", hint: "Where you work" })
    _ = signed_in("admin").send(Server.details.update(id, change))
    expect ann.send(Server.answers.confirm(old_screen)) fails e and e.message == out_of_date
    expect ann.send(Server.answers.correct(old_screen, :given("York"))) fails e
      and e.message == out_of_date
  })
}

test "an old screen can't confirm or overwrite a correction, even one that was changed back" {
  play(() => {
    keep("Town", 6)
    (ann, _) = invited("ann")
    while_blank = entry_for(ann, "Town").snapshot
    answer(ann, "Town", "Hull")
    while_hull = entry_for(ann, "Town").snapshot
    answer(ann, "Town", "York")
    latest: ReplyText = each("Leeds", "Hull")
    answer(ann, "Town", latest)

    jump_to("2027-03-09")
    for old_screen in [Seen.of(while_blank), Seen.of(while_hull)] {
      expect ann.send(Server.answers.confirm(old_screen)) fails e and e.message == out_of_date
      expect ann.send(Server.answers.correct(old_screen, :given("Bath"))) fails e
        and e.message == out_of_date
    }

    expect saved(ann, "Town") == "{latest}, 2027-03-01"
  })
}

test "a screen from before an erasure stays old, even if I give the same answers again" {
  play(() => {
    keep("Town", 6)
    (admin, (ann, ann_id)) = (signed_in("admin"), invited("ann"))
    towns: List<ReplyText> = ["Hull", "York"]
    var old_screens: List<Snapshot> = [entry_for(ann, "Town").snapshot]
    for town in towns {
      answer(ann, "Town", town)
      old_screens.push(entry_for(ann, "Town").snapshot)
    }

    // The second erasure finds nothing, and mustn't forget the first.
    mark_as_left(admin, "ann")
    for _ in 0..each(1, 2) { admin.send(Server.records.erase(ann_id)) }
    let_back_in(admin, "ann")

    returned = signed_in("ann")
    for town in towns {
      answer(returned, "Town", town)
      for snapshot in old_screens {
        old_screen = Seen.of(snapshot)
        expect returned.send(Server.answers.correct(old_screen, :given("Bath"))) fails e
          and e.message == out_of_date
        expect returned.send(Server.answers.confirm(old_screen)) fails e
          and e.message == out_of_date
      }

      expect saved(returned, "Town") == "{town}, 2027-03-01"
    }
  })
}

test "of several screens that save at once, one correction wins and no confirmation undoes it" {
  play(() => {
    keep("Town", 6)
    (ann, _) = invited("ann")
    answer(ann, "Town", "Hull")
    seen = Seen.of(entry_for(ann, "Town").snapshot)
    racing = [
      Server.answers.correct(seen, :given("York")),
      Server.answers.correct(seen, :given("Bath")),
      Server.answers.confirm(seen),
    ]

    simulate(only: [], () => {
      worked = tasks.map_index(3, i => ann.post_call(racing[i]).status() == 200)
      expect worked[0] != worked[1]
      winner = if worked[0] { "York" } else { "Bath" }
      expect saved(ann, "Town") == "{winner}, 2027-03-01"
    })
  })
}

test "a correction is saved once, even if the server crashes or its disk fails" {
  set_time_limit(3m)
  play(() => {
    keep("Town", 6)
    (ann, _) = invited("ann")
    correction = Server.answers.correct(Seen.of(entry_for(ann, "Town").snapshot), :given("Hull"))
    same_call = ann.with_header("idempotency-key", "first-answer")
    _ = simulate(() => same_call.post_call(correction))
    same_call.send(correction)
    expect saved(ann, "Town") == "Hull, 2027-03-01"
      and entry_for(ann, "Town").snapshot.revision == 1
  })
}

test "a blank can't be confirmed, and nobody else can confirm my answer" {
  play(() => {
    keep("Town", 6)
    (ann, _) = invited("ann")
    expect reconfirm(ann, "Town") fails e and e.message == "There's no answer to confirm yet."
    answer(ann, "Town", "Hull")
    jump_to("2027-03-09")
    anns = Seen.of(entry_for(ann, "Town").snapshot)
    for other in [invited("bo").0, signed_in("admin"), anonymous()] {
      expect other.send(Server.answers.confirm(anns)) fails _
    }

    expect saved(ann, "Town") == "Hull, 2027-03-01"
  })
}

test "an edited question applies to the answers that are already there" {
  play(() => {
    id = keep("Boat", 12)
    answer(invited("ann").0, "Boat", "Raft")
    jump_to("2027-04-01")
    edited = Question { label: "Boat", format: :choice("Canoe\nKayak"), shelf_life: 1 }
    _ = signed_in("admin")
      .send(Server.details.update(id, Edit.of(Question { label: "Boat" }, edited)))

    ann = signed_in("ann")
    expect due_labels(ann) == ["Boat"] and saved(ann, "Boat") == "Raft, 2027-03-01"
    expect reconfirm(ann, "Boat") fails e and e.message.contains("no longer fits")
    expect answer(ann, "Boat", "Raft") fails e and e.message == "Choose one of the options."
    answer(ann, "Boat", "Kayak")
    expect due_labels(ann).is_empty()
  })
}

test "removing a detail erases its answers, and leaves the others" {
  play(() => {
    id = keep("Boat", 12)
    keep("Town", 6)
    (ann, _) = invited("ann")
    answer(ann, "Boat", "Raft")
    answer(ann, "Town", "Hull")
    old_screen = Seen.of(entry_for(ann, "Boat").snapshot)
    boat = ListedDetail { id, question: Question { label: "Boat" } }
    signed_in("admin").send(Server.details.remove(Seen.of(boat)))

    expect ann.send(Server.answers.confirm(old_screen)) fails e
      and e.message == "The club no longer keeps that detail."
    expect saved(ann, "Town") == "Hull, 2027-03-01"
  })
}

test "an answer that shows nothing is refused, and the detail stays on the form" {
  play(() => {
    keep("Contact", 6)
    (ann, _) = invited("ann")
    expect answer(ann, "Contact", "\u{202d}\u{202c}") fails e and e.message == "Enter an answer."
    expect due_labels(ann) == ["Contact"]
  })
}
