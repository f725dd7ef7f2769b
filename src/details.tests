import test_tabs { css }
import server/scenarios
import ./account { signed_in }
import ./main { play }
import ./people { invited }

with scenarios

test "details are listed in the order that they were added, with their shelf lives" with test_tabs {
  play(() => {
    admin = signed_in("admin")
    _ = admin.send(Server.details.add(Question { label: "Emergency contact", shelf_life: 6 }))
    _ = admin.send(Server.details.add(Question { label: "Address", shelf_life: 36 }))
    tab = admin.open_tab("/details")
    expect tab.texts(css(".detail strong")) == ["Emergency contact", "Address"]
    expect tab.texts(css(".detail .badge")) == ["6 months", "3 years"]
  })
}

test "two details can't have the same name, however it's written" {
  play(() => {
    admin = signed_in("admin")
    _ = admin.send(Server.details.add(Question { label: "Address" }))
    expect admin.send(Server.details.add(Question { label: " ADDRESS " })) fails e
      and e.message == "The club already keeps a detail with that name."
  })
}

test "a member isn't offered the list, and can't add to it" with test_tabs {
  play(() => {
    (ann, _) = invited("ann")
    expect signed_in("admin").open_tab("/").is_visible("Setup")
    expect not ann.open_tab("/").is_visible("Setup")
    expect ann.send(Server.details.add(Question { label: "Age" })) fails e and e.kind is :forbidden
  })
}
