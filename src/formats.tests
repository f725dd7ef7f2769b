// What each kind of detail takes for an answer.
import test_tabs { css }
import server/scenarios
import ../share/questions { Question }
import ./helpers { ask }
import ./main { play }
import ./people { invited }

with scenarios, test_tabs

test "an email detail takes an address with accents, and keeps it as typed" {
  play(() => {
    ask(Question { label: "Email", format: :email })
    tab = invited("ann").0.open_tab("/")
    address: Text = each("zoë@example.com", "zoe@müller.example")
    tab.type("Email", address)
    tab.click("Save Email")
    expect tab.texts(css(".reply")) == [address] and tab.texts(css(".standing")) == ["Up to date"]

    tab.click("Change Email")
    tab.type("Email", "x")
    tab.click("Save Email")
    expect tab.is_visible("Enter an email address, such as ann@example.com.")
    expect tab.texts(css(".reply")) == [address]
  })
}

test "a phone detail takes five digits in any script, and keeps them as typed" {
  play(() => {
    ask(Question { label: "Mobile", format: :phone })
    tab = invited("ann").0.open_tab("/")
    tab.type("Mobile", "١٢٣٤")
    tab.click("Save Mobile")
    expect tab.is_visible("Enter a whole phone number.")

    number: Text = each("٠٧٧٠٠٩٠٠١٢٣", "０７７００９００１２３")
    tab.type("Mobile", number)
    tab.click("Save Mobile")
    expect tab.texts(css(".reply")) == [number] and tab.texts(css(".standing")) == ["Up to date"]
  })
}
