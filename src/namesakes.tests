// Whoever holds an event's sheet can tell whose each entry is, whatever people call themselves.
import calls { Edit }
import test_tabs { BrowserTab, css }
import server/scenarios { TestClient }
import ../share/replies { ReplyText }
import ./account { UserName }
import ./helpers { answer, club_with_little_to_declare, invited, keep, plan_event, sheet_of, signed_in }
import ./main { play }
import ./people

with scenarios, test_tabs

fn rename(member: TestClient, name: UserName) {
  _ = member.send(Server.account.rename(Edit.of(member.send(Server.account.me()).name, name)))
}

// Each person's name, address and typed answers, with a | between the parts.
fn printed(tab: BrowserTab) -> List<Text> {
  var people = List<Text>()
  for place in 1..=tab.count(css(".event-sheet section")) {
    parts = css(".event-sheet section:nth-of-type({place}) :is(h2, small, dd span)")
    people.push(tab.texts(parts).join("|"))
  }

  people
}

test "two John Smiths are told apart by their addresses, on screen and on paper" {
  play(() => {
    camp = club_with_little_to_declare()
    for name in ["bo", "ann"] { rename(signed_in(name), "John Smith") }
    tab = sheet_of(camp)
    tab.set_printing(each(false, true))
    expect printed(tab) == [
      "cy|cy@example.com|Gran|none|Nothing to declare|Vegan",
      "di|di@example.com",
      "John Smith|ann@example.com|Mum|Nuts",
      "John Smith|bo@example.com|Dad",
    ]
  })
}

test "a long address can be read in full, on a phone and in print" {
  play(() => {
    address: Text = "{"w".repeat(64)}@{"w".repeat(7)}.example"
    signed_in("admin").send(Server.people.invite("John Smith", address, :member))
    tab = sheet_of(plan_event("Regatta", "2027-09-03"))
    shown = css(".event-sheet section:last-of-type small")
    for (width, is_printing) in [(360, false), (360, true), (700, true)] {
      tab.resize(width, 740)
      tab.set_printing(is_printing)
      expect tab.texts(shown) == [address]
      expect not tab.overflows_horizontally(shown) and not tab.overflows_horizontally(css("html"))
    }
  })
}

// `reads` is how a name looks on a page. These are in alphabetical order.
table Name    | typed: UserName | reads: Str {
  ann         | "Ann Lee"       | "Ann Lee"
  john        | "John Smith"    | "John Smith"
  john_padded | " John Smith "  | "John Smith"
  john_spaced | "John  Smith"   | "John Smith"
  zoe         | "Zoë"           | "Zoë"
}

type Mailbox = bo | cy | di | ed
type Joiners = List<(Mailbox, Name)> where it.size <= 5

test "in whatever order people join, each answer is under its member's name and address" (
  joiners: Joiners,
) {
  set_time_limit(3m)
  play(() => {
    keep("Notes", 12)
    var joined = Map<Text, Str>()
    for (mailbox, name) in joiners {
      if joined.has(mailbox.name) { continue }
      (member, _) = invited(mailbox.name)
      rename(member, name.typed)
      answer(member, "Notes", ReplyText.of("by {mailbox.name}") else panic("that's short enough"))
      joined[mailbox.name] = name.reads
    }

    in_order = joined.map((mailbox, name) => (Text(name), Text(mailbox))).sorted()
    expect printed(sheet_of(plan_event("Regatta", "2027-09-03")))
      == ["Admin|admin@example.com"]
        + in_order.map(((name, mailbox)) => "{name}|{mailbox}@example.com|by {mailbox}")
  })
}
