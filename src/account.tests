import test_tabs { css, open_tab }
import server/scenarios { anonymous, checkpoint }
import ./helpers {
  adding, invited, joined, mail_to, mailed_code, pine, set_up_kiln, sign_in_by_form, signed_in,
}
import ./main { play }
import ./people

test "signing in takes the right password, which its owner can change" with scenarios, test_tabs {
  play(() => {
    (_, tab) = (joined("ann"), open_tab("/"))
    sign_in_by_form(tab, "ann", "a-wrong-one")
    expect tab.is_visible("Those details don't match an account.")
    sign_in_by_form(tab, "ann", "a-password")
    tab.visit("/account")
    tab.type("Current password", "a-password")
    tab.type("New password", "another-password")
    tab.click("Change password")
    expect tab.is_visible("Your password has been changed.")
  })
}

test "a stranger can't join, and is mailed no code" with scenarios {
  play(() => {
    since = checkpoint()
    joining =
      Server.account.join("Eve", "eve@example.com", "a-password", each(none, some("123456")))
    expect anonymous().send(joining) fails e and e.message == "You need an invitation to join."
    expect mail_to("eve", since).is_empty()
    expect signed_in("admin").send(Server.people.list()).map(it => it.name) == ["Admin"]
    expect anonymous().send(Server.account.sign_in("eve@example.com", "a-password")) fails _
  })
}

test "a form for joining that's still open is told why it's refused" with scenarios {
  play(() => {
    form = `{"name":"Eve","email":"eve@example.com","password":"a-password"}`
    expect anonymous()
      .post("/_calls/account/join", form)
      .contains("You need an invitation to join.")
  })
}

test "a visitor is told to ask for an invitation, and can add a lot once they have one"
    with scenarios, test_tabs {
  play(() => {
    (_, (master, _), tab) = (set_up_kiln(runs: 1), invited("max", :master), open_tab("/"))
    expect tab.is_visible("No account yet? Ask the kiln master for an invitation.")
    expect tab.texts(css("button, a")) == ["Sign in", "Forgot your password?"]

    since = checkpoint()
    master.send(Server.people.invite("Eve", "eve@example.com", :buyer))
    tab.visit("/reset#{mailed_code("eve", since)}")
    tab.type("Password", "a-password")
    tab.click("Set password")
    tab.click("Sign in with it")
    sign_in_by_form(tab, "eve", "a-password")
    expect tab.is_visible("Add a lot")
    expect signed_in("eve").send(adding(1, pine, 1, "06-01")) == 1
  })
}
