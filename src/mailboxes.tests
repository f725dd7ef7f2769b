// No mailbox gets a second account through another spelling of its domain.
import server/scenarios {
  Checkpoint, TestClient, anonymous, as_user, becomes_true, checkpoint, last_as_reply, start,
}
import ./account
import ./main { play }
import ./people
import ./reset

with scenarios

fn sign_in(address: Str, password: Str = "a-password") -> TestClient? {
  reply = anonymous().post_call(Server.account.sign_in(address, password))
  if reply.status() == 200 { as_user("zoe").with_login(reply) } else { none }
}

// Chooses a password by the last link that was mailed.
fn follow_link(since: Checkpoint, password: Str = "a-password") {
  expect becomes_true(20s, () => not since.outgoing_calls("MAIL").is_empty())
  link = copy last_as_reply(since.outgoing_calls("MAIL")).body.lines()[0]
  code = link.cut('#').1 else panic("a link ends in its code")
  anonymous().send(Server.reset.set_password(code, password))
}

test "the first admin is found by either spelling of her domain, and isn't invited again" {
  play(admin_email: "zoe@müller.example", () => {
    expect sign_in("zoe@müller.example") is not none
    expect sign_in("zoe@xn--mller-kva.example") is not none

    since = checkpoint()
    anonymous().send(Server.reset.send_link("zoe@xn--mller-kva.example"))
    follow_link(since, password: "another-password")
    zoe = sign_in("zoe@müller.example", password: "another-password") else panic("it was just set")
    expect zoe.send(Server.people.invite_list("Zoe, zoe@xn--mller-kva.example")) == 0
    expect zoe.send(Server.people.invite("Zoe", "zoe@xn--mller-kva.example", :member)) fails e
      and e.code == "taken"
    expect zoe.send(Server.people.list()).size == 1
  })
}
