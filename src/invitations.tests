// An invitation that hasn't been accepted ends when its sender is disabled or demoted.
import random
import tasks
import server/scenarios { TestClient, anonymous, checkpoint, kill, start, wait }
import ./account
import ./helpers { id_of, invited, mail_to, mailed_code, signed_in }
import ./main { play }
import ./people
import ./reset
import ./roles { Role }

with scenarios

// Returns the code in the link that they're mailed.
fn invite(sender: TestClient, name: Str, role: Role) -> Text {
  since = checkpoint()
  sender.send(Server.people.invite(name, "{name}@example.com", role))
  mailed_code(name, since)
}

fn is_accepted(code: Str) -> Bool {
  anonymous().send(Server.reset.set_password(code, "a-password")) catch refusal {
    expect refusal.code == "bad-link"
    return false
  }

  true
}

// Neither their link nor "forgot password" gets them in.
fn is_shut_out(name: Str, code: Str) -> Bool {
  wait(11m)  // A second link is never sent within ten minutes of the first.
  since = checkpoint()
  anonymous().send(Server.reset.send_link("{name}@example.com"))
  mail_to(name, since).is_empty() and not is_accepted(code)
}

test "disabling an admin ends the open invitations that they were the last to send" {
  play(() => {
    (first, (second, second_id)) = (signed_in("admin"), invited("second", :admin))
    cy_code = invite(second, "cy", :admin)
    expect is_accepted(invite(second, "di", :buyer))
    _ = invite(second, "ed", :buyer)
    ed_code = invite(first, "ed", :buyer)
    kill()
    start([])
    first.send(Server.people.set_disabled(second_id, true))
    expect is_shut_out("cy", cy_code)
    first.send(Server.people.set_disabled(second_id, false))
    expect is_shut_out("cy", cy_code)

    expect signed_in("di").send(Server.account.my_name()) == "di"
    expect is_accepted(ed_code)
    expect is_accepted(invite(first, "cy", :admin))
    expect signed_in("cy").send(Server.account.is_admin())
  })
}

test "so does demoting an admin, or disabling or demoting a kiln master" {
  play(() => {
    (sender_role, cy_role, new_role) = each<(Role, Role, Role?)>(
      (:admin, :admin, :master),
      (:admin, :buyer, :master),
      (:master, :buyer, :buyer),
      (:master, :buyer, none),
    )

    (first, (sender, id)) = (signed_in("admin"), invited("sender", sender_role))
    code = invite(sender, "cy", cy_role)
    first.send(match new_role {
      some(role) => Server.people.set_role(id, role)
      none => Server.people.set_disabled(id, true)
    })

    expect is_shut_out("cy", code)
  })
}

test "a promotion leaves an invitation open, and going back to the old role ends it" {
  play(() => {
    (first, (sender, id)) = (signed_in("admin"), invited("sender", :master))
    code = invite(sender, "cy", :buyer)
    first.send(Server.people.set_role(id, :admin))
    expect first.send(Server.people.list()).any(it => it.name == "cy")
    first.send(Server.people.set_role(id, :master))
    expect not first.send(Server.people.list()).any(it => it.name == "cy")
    expect not is_accepted(code)
  })
}

test "an invitation that was disabled, or given another role, ends too" {
  play(() => {
    (first, (second, second_id)) = (signed_in("admin"), invited("second", :admin))
    code = invite(second, "cy", :buyer)
    cy_id = id_of(first, "cy")
    first.send(
      if each(false, true) {
        Server.people.set_role(cy_id, :admin)
      } else {
        Server.people.set_disabled(cy_id, true)
      }
    )

    first.send(Server.people.set_disabled(second_id, true))
    expect first.send(Server.people.list()).map(it => it.name).sorted() == ["Admin", "second"]
    expect is_shut_out("cy", code)
  })
}

test "an invitation that races its sender's removal is either refused or ended" {
  play(() => {
    (first, (second, id)) = (signed_in("admin"), invited("second", :admin))
    removing = if each(false, true) {
      Server.people.set_role(id, :master)
    } else {
      Server.people.set_disabled(id, true)
    }

    inviting = Server.people.invite("cy", "cy@example.com", :admin)
    simulate(only: [], () => {
      replies = tasks.map_index(2, i => {
        if i == 0 { first.post_call(removing) } else { second.post_call(inviting) }
      })

      expect replies[0].status() == 200 and replies[1].status() < 500
      expect not first.send(Server.people.list()).any(it => it.name == "cy")
    })
  })
}

// ## Random comings and goings

data Account { role: Role, is_disabled: Bool = false }
data Link { sender: Text, invitee: Text, role: Role, code: Text, should_work: Bool = true }

type Office { dice: random.Rng, accounts: Map<Text, Account> = Map(), links: List<Link> = [] }

test "a link works just if it's the newest, and its sender hasn't been disabled or demoted since" (
  seed: u8,
) {
  set_time_limit(5m)
  play(() => {
    var office = Office { dice: random.new(u64(seed)) }
    for (name, role) in [("p0", Role.admin), ("p1", :admin), ("p2", :master)] {
      _ = invited(name, role)
      office.accounts[name] = Account { role }
    }

    for _ in 0..25 {
      match office.dice.below(6) {
        0..=2 => office.invite_someone()
        3 => if not office.links.is_empty() {
          office.try_link(office.dice.below(office.links.size))
        }
        else => office.change_someone()
      }
    }

    for i in reverse 0..office.links.size { office.try_link(i) }
    listed = signed_in("admin").send(Server.people.list()).filter(it => it.name != "Admin")
    expect listed.size == office.accounts.size
    for person in listed {
      expect office.accounts.get(person.name)
        == Account { role: person.role, is_disabled: person.is_disabled }
    }
  })
}

fn Office.invite_someone(edit self) {
  staff = @accounts.filter((_, it) => it.role is not :buyer and not it.is_disabled).keys()
  sender = @one_of(staff + ["admin"])
  is_admin = sender == "admin" or @accounts.get(sender)?.role == Role.admin
  (invitee, role) =
    (Text("p{@dice.below(9)}"), if is_admin { @one_of(Role.all) } else { Role.buyer })
  (client, since) = (signed_in(sender), checkpoint())
  client.send(Server.people.invite(invitee, "{invitee}@example.com", role)) catch _ {
    // Nobody can invite a member, or someone whose open invitation is for a rank like their own.
    open = @links.first_where(it => it.invitee == invitee and it.should_work)
    expect @accounts.has(invitee) or open?.role is some(:master | :admin)
    return
  }

  @end_links(it => it.invitee == invitee)
  @links.push(Link { sender, invitee, role, code: mailed_code(invitee, since) })
}

fn Office.try_link(edit self, i: Int) {
  Link { invitee, role, code, should_work, .. } = copy @links[i]
  expect is_accepted(code) == should_work
  if should_work {
    @accounts[invitee] = Account { role }
    @links.remove(i)
  }
}

// The first admin gives someone any role, or disables or enables them.
fn Office.change_someone(edit self) {
  (admin, name) = (signed_in("admin"), @one_of(@accounts.keys()))
  was = @accounts.get(name) else panic("it was listed")
  var account = copy was
  if @dice.below(2) == 0 {
    account.role = @one_of(Role.all)
    admin.send(Server.people.set_role(id_of(admin, name), account.role))
  } else {
    account.is_disabled = @dice.below(2) == 0
    admin.send(Server.people.set_disabled(id_of(admin, name), account.is_disabled))
  }

  if account.is_disabled or account.role.rank() < was.role.rank() {
    @end_links(it => it.sender == name)
  }

  @accounts[name] = account
}

fn Office.end_links(edit self, ends: fn(Link) -> Bool) {
  for edit link in @links {
    if ends(link) { link.should_work = false }
  }
}

fn Office.one_of<T: Copy>(edit self, choices: [T]) -> T { choices[@dice.below(choices.size)] }
