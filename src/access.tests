import calls { Seen }
import test_tabs { css }
import server/access_test { Customer }
import server/scenarios { TestClient, anonymous, as_user, checkpoint, day, wait }
import server/two_worlds
import ../share/conditions { Condition }
import ./account { joined, mailed_code, signed_in }
import ./mailboxes { mails_to }
import ./main { play }
import ./people { invited }
import ./team {
  adopt, against, correct, drop_decision, in_favor, page_of, propose, standing, vote, withdraw,
}
import ./votes
import ./measures
import ./limits
import ./reset

// The team shares all of its data. This fails if a visitor can see any of it, or if anyone can use
// what's for a higher role. It finds each export by itself.
test "visitors are kept out, and each role is kept to its own routes" with scenarios {
  set_time_limit(5m)
  access_test.run(play, set_up_users, [:shared("/*")])
}

// The test above lets a `:shared` route send anything. This one plays a scene twice, changing only
// a secret, and fails if any route then sends an outsider something different.
test "only a lead can tell what a teammate's email address is" with scenarios {
  set_time_limit(5m)
  two_worlds.run(play, worlds => {
    (admin, (bo, _)) = (signed_in("admin"), invited("bo"))
    _ = worlds.secretly_either(
      owner: admin,
      outsiders: [bo, anonymous()],
      () => admin.post_call(Server.people.invite("Ann", "ann@example.com", :engineer)),
      () => admin.post_call(Server.people.invite("Ann", "amy@example.com", :engineer)),
    )

    id = propose(bo)
    vote(bo, id, in_favor)
    expect adopt(bo, id) fails e and e.kind is :forbidden
    dropping = Server.votes.drop_decision(Seen.of(standing(bo, id)), "")
    expect bo.send(dropping) fails e and e.kind is :forbidden

    // Reopening reads accounts, so the search needs a call of it that works.
    go_through_a_decision("bo", bo, admin, joined("cy"))
  })
}

// Someone who is only invited is on no screen of an engineer's, so this one joins and takes part.
test "an engineer can't tell the address of a teammate who votes, measures and reopens"
    with scenarios {
  set_time_limit(5m)

  // The search would sign in with Ann's own password, so the scene tries a wrong one instead.
  two_worlds.run(play, except: ["POST /_calls/account/sign_in"], worlds => {
    (admin, (bo, _)) = (signed_in("admin"), invited("bo"))
    since = checkpoint()
    _ = worlds.secretly_either(
      owner: admin,
      outsiders: [bo, anonymous()],
      () => admin.post_call(Server.people.invite("Ann", "ann@example.com", :engineer)),
      () => admin.post_call(Server.people.invite("Ann", "amy@example.com", :engineer)),
    )

    login: Text = if mails_to("ann", since).is_empty() { "amy" } else { "ann" }
    anonymous().send(Server.reset.set_password(mailed_code(login, since), "a-password"))
    signing_in = Server.account.sign_in("{login}@example.com", "a-password")
    ann = as_user("Ann").with_login(anonymous().post_call(signing_in))
    go_through_a_decision("Ann", ann, admin, bo)
    _ = bo.post_call(Server.account.sign_in("ann@example.com", "a-wrong-one"))
  })
}

test "a screen that's missing or isn't theirs says so, and leads to the overview"
    with scenarios, test_tabs {
  play(() => {
    (address, message) = each(
      ("/decisions/99", "There's no such decision."),
      ("/measures/99", "There's no such measure."),
      ("/people", "You don't have permission to do that."),
    )
    tab = joined("Bo").open_tab(address)
    expect tab.texts(css("h1")) == [message]
    tab.click("Go to the overview")
    expect tab.address() == "/"
  })
}

// List what a lower role may use after `except`, so that a route that's added later is refused too.
const only_for_admins = """
  /_calls/people/* except /_calls/people/list /_calls/people/invite /_calls/people/withdraw
  /_calls/people/set_disabled
  """

const for_the_team = """
  /_calls/* except /_calls/account/sign_in /_calls/reset/* /_calls/session /_calls/sign_out
  """

// This is called for each of two users, on one server. If the test can't make an export work, it
// prints a line to add here, and a release waits for that.
fn set_up_users(name: Str) -> Customer {
  (user, signed_out, admin) = (joined(name), joined("old-{name}"), signed_in("admin"))
  expect signed_out.post("/_calls/sign_out", "").status() == 204
  ((lead, _), (leaver, leaver_id)) = (invited("lead-{name}", :lead), invited("left-{name}", :lead))
  admin.send(Server.people.set_disabled(leaver_id, true))
  go_through_a_decision(name, user, lead, admin)
  Customer {
    people: [user],
    staff: [copy admin, copy lead],
    staff_only: ["/_calls/people/*"],
    refused: [(signed_out, for_the_team), (leaver, for_the_team), (lead, only_for_admins)],
  }
}

// This gives each route something to show or change, and a request that works.
fn go_through_a_decision(name: Str, engineer: TestClient, lead: TestClient, other: TestClient) {
  measure_id = engineer.send(Server.measures.add("Shutdwons for {name}", "a week"))
  correct(lead, measure_id, "Shutdowns for {name}", "a week")
  id = propose(engineer, "A proposal by {name}")
  for supporter in [lead, other] { vote(supporter, id, in_favor) }
  vote(engineer, id, against(Condition { measure_id, direction: :above, threshold: 2 }))
  adopt(lead, id, [name])

  wait(day)
  today = engineer.send(Server.measures.today())
  measurement_id = engineer.send(Server.measures.record(measure_id, today, 3, "From {name}"))
  grounds = page_of(engineer, id).watchlist?.watches[0].grounds else panic("it's crossed")
  engineer.send(Server.limits.reopen(id, grounds, ""))
  withdraw(engineer, measurement_id, of: measure_id)
  wait(3 * day)
  drop_decision(lead, id)
  _ = propose(engineer, "Another by {name}")
}
