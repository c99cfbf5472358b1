// An invitation that hasn't been accepted ends when its sender is disabled or demoted.
import server/scenarios { TestClient, anonymous, checkpoint, kill, start, wait }
import ./account { mailed_code, signed_in }
import ./lot_mail { mail_to }
import ./main { play }
import ./people { id_of, invited }
import ./reset
import ./roles { Role }

with scenarios

// Returns the code in the link that they're mailed.
fn invite(sender: TestClient, name: Str, role: Role) -> Text {
  since = checkpoint()
  sender.send(Server.people.invite(name, "{name}@example.com", role))
  mailed_code(name, since)
}

fn is_accepted(code: Str) -> Bool {
  anonymous().send(Server.reset.set_password(code, "a-password")) catch refusal {
    expect refusal.code == "bad-link"
    return false
  }

  true
}

// Neither their link nor "forgot password" gets them in.
fn is_shut_out(name: Str, code: Str) -> Bool {
  wait(11m)  // A second link is never sent within ten minutes of the first.
  since = checkpoint()
  anonymous().send(Server.reset.send_link("{name}@example.com"))
  mail_to(name, since).is_empty() and not is_accepted(code)
}

test "disabling an admin ends the open invitations that they were the last to send" {
  play(() => {
    (first, (second, second_id)) = (signed_in("admin"), invited("second", :admin))
    cy_code = invite(second, "cy", :admin)
    expect is_accepted(invite(second, "di", :buyer))
    _ = invite(second, "ed", :buyer)
    ed_code = invite(first, "ed", :buyer)
    kill()
    start([])
    first.send(Server.people.set_disabled(second_id, true))
    expect is_shut_out("cy", cy_code)
    first.send(Server.people.set_disabled(second_id, false))
    expect is_shut_out("cy", cy_code)

    expect signed_in("di").send(Server.account.my_name()) == "di"
    expect is_accepted(ed_code)
    expect is_accepted(invite(first, "cy", :admin))
    expect signed_in("cy").send(Server.account.is_admin())
  })
}

test "so does demoting an admin, or disabling or demoting a kiln master" {
  play(() => {
    (sender_role, cy_role, new_role) = each<(Role, Role, Role?)>(
      (:admin, :admin, :master),
      (:admin, :buyer, :master),
      (:master, :buyer, :buyer),
      (:master, :buyer, none),
    )

    (first, (sender, id)) = (signed_in("admin"), invited("sender", sender_role))
    code = invite(sender, "cy", cy_role)
    first.send(match new_role {
      some(role) => Server.people.set_role(id, role)
      none => Server.people.set_disabled(id, true)
    })

    expect is_shut_out("cy", code)
  })
}
