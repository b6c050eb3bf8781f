// Scenes get their users from `joined` and `signed_in`, and from people.tests.
import test_tabs { BrowserTab, css, open_tab }
import server/scenarios { Checkpoint, TestClient, anonymous, as_user, becomes_true, last_as_reply }
import ./mailboxes { deliveries_to }
import ./main { play }
import ./people { invited }
import ./reset

pub fn joined(name: Str) -> TestClient { invited(name).0 }

// Returns the code at the end of the link in the newest mail to them.
pub fn mailed_code(name: Str, since: Checkpoint) -> Text {
  expect becomes_true(20s, () => not deliveries_to(name, since).is_empty())
  line = copy last_as_reply(deliveries_to(name, since)).body.lines()[0]
  Text(line.cut('#').1 else line)
}

// The settings in `play` add an admin, who is `signed_in("admin")`.
pub fn signed_in(name: Str) -> TestClient {
  signing_in = Server.account.sign_in("{name}@example.com", "a-password")
  as_user(name).with_login(anonymous().post_call(signing_in))
}

pub fn sign_in_by_form(tab: BrowserTab, name: Str, password: Str) {
  tab.type("Email", "{name}@example.com")
  tab.type("Password", password)
  tab.click("Sign in")
}

test "signing in takes the right password, which its owner can change" with scenarios, test_tabs {
  play(() => {
    (_, tab) = (joined("ann"), open_tab("/"))
    sign_in_by_form(tab, "ann", "a-wrong-one")
    expect tab.is_visible("Those details don't match an account.")
    sign_in_by_form(tab, "ann", "a-password")
    tab.visit("/account")
    tab.type("Current password", "a-password")
    tab.type("New password", "another-password")
    tab.click("Change password")
    expect tab.is_visible("Your password has been changed.")
  })
}

test "someone can change their name, but not to a teammate's" with scenarios, test_tabs {
  play(() => {
    (_, admin) = (joined("Ann"), signed_in("admin"))
    tab = admin.open_tab("/account")
    tab.type("Your name", "ann ")
    tab.click("Change name")
    expect tab.has_text(css("main"), "Someone on the team already has that name.")
    tab.type("Your name", "Søren")
    tab.click("Change name")
    expect admin.send(Server.account.my_name()) == "Søren"
    expect admin.send(Server.people.invite("SØREN", "s@example.com", :engineer)) fails e
      and e.message == "Someone on the team already has that name."
  })
}

test "an invisible character doesn't let someone take a teammate's name" with scenarios {
  play(() => {
    (_, cy) = (joined("Bo"), joined("Cy"))
    expect cy.send(Server.account.rename(Edit.of("Cy", "Bo\u{200b}"))) fails e
      and e.message == "Someone on the team already has that name."
  })
}

test "nobody gets in without the link that was mailed to them" with scenarios {
  play(() => {
    signed_in("admin").send(Server.people.invite("Bo", "bo@example.com", :engineer))
    expect anonymous().send(Server.reset.set_password("a-guess", "a-password")) fails _
    expect anonymous().send(Server.account.sign_in("bo@example.com", "a-password")) fails _
  })
}
