// Scenes get their users from `joined` and `signed_in`, and from people.tests.
import test_tabs { BrowserTab, css, open_tab }
import server/scenarios {
  Checkpoint, TestClient, anonymous, as_user, becomes_true, checkpoint, last_as_reply,
}
import ./helpers { adding, pine, set_up_kiln }
import ./lot_mail { mail_to }
import ./main { play }
import ./people { invited }

// `Server.FILE.NAME(…)` makes the call that the page would. A client's `send` sends it and returns
// the result, or fails as it would on the page. `post_call` returns the whole reply.
pub fn joined(name: Str) -> TestClient { invited(name).0 }

// Returns the code in the newest mail to them, which starts with a link that ends in it.
pub fn mailed_code(name: Str, since: Checkpoint) -> Text {
  to_them: Text = "MAIL {name.lower_ascii()}@example.com"
  expect becomes_true(20s, () => not since.outgoing_calls(to_them).is_empty())
  line = copy last_as_reply(since.outgoing_calls(to_them)).body.lines()[0]
  Text(line.cut('#').1 else panic("no link"))
}

// The settings in `play` add an admin, who is `signed_in("admin")`.
pub fn signed_in(name: Str) -> TestClient {
  signing_in = Server.account.sign_in("{name}@example.com", "a-password")
  as_user(name).with_login(anonymous().post_call(signing_in))
}

pub fn sign_in_by_form(tab: BrowserTab, name: Str, password: Str) {
  tab.type("Email", "{name}@example.com")
  tab.type("Password", password)
  tab.click("Sign in")
}

test "signing in takes the right password, which its owner can change" with scenarios, test_tabs {
  play(() => {
    (_, tab) = (joined("ann"), open_tab("/"))
    sign_in_by_form(tab, "ann", "a-wrong-one")
    expect tab.is_visible("Those details don't match an account.")
    sign_in_by_form(tab, "ann", "a-password")
    tab.visit("/account")
    tab.type("Current password", "a-password")
    tab.type("New password", "another-password")
    tab.click("Change password")
    expect tab.is_visible("Your password has been changed.")
  })
}

test "a stranger can't join, and is mailed no code" with scenarios {
  play(() => {
    since = checkpoint()
    joining =
      Server.account.join("Eve", "eve@example.com", "a-password", each(none, some("123456")))
    expect anonymous().send(joining) fails e and e.message == "You need an invitation to join."
    expect mail_to("eve", since).is_empty()
    expect signed_in("admin").send(Server.people.list()).map(it => it.name) == ["Admin"]
    expect anonymous().send(Server.account.sign_in("eve@example.com", "a-password")) fails _
  })
}

test "a form for joining that's still open is told why it's refused" with scenarios {
  play(() => {
    form = `{"name":"Eve","email":"eve@example.com","password":"a-password"}`
    expect anonymous()
      .post("/_calls/account/join", form)
      .contains("You need an invitation to join.")
  })
}

test "a visitor is told to ask for an invitation, and can add a lot once they have one"
    with scenarios, test_tabs {
  play(() => {
    (_, (master, _), tab) = (set_up_kiln(runs: 1), invited("max", :master), open_tab("/"))
    expect tab.is_visible("No account yet? Ask the kiln master for an invitation.")
    expect tab.texts(css("button, a")) == ["Sign in", "Forgot your password?"]

    since = checkpoint()
    master.send(Server.people.invite("Eve", "eve@example.com", :buyer))
    tab.visit("/reset#{mailed_code("eve", since)}")
    tab.type("Password", "a-password")
    tab.click("Set password")
    tab.click("Sign in with it")
    sign_in_by_form(tab, "eve", "a-password")
    expect tab.is_visible("Add a lot")
    expect signed_in("eve").send(adding(1, pine, 1, "06-01")) == 1
  })
}
