import test_tabs { css }
import server/scenarios { anonymous, kill, start }
import ./account { joined }
import ./main { play }

with scenarios

test "proposals are numbered, and listed newest first" with test_tabs {
  play(() => {
    tab = joined("ann").open_tab("/decisions")
    expect tab.is_visible("Nothing has been proposed yet.")
    for title in ["Raise the cut-out speed", "Slow the yaw"] {
      tab.click("Propose a decision")
      tab.type("Proposal", title)
      tab.click("Open the vote")
      expect tab.texts(css("h1")) == [title]
      tab.click("Decisions")
    }

    expect tab.texts(css("tbody tr")) == [
      "Slow the yaw 2 Voting ann Mar 1, 2027",
      "Raise the cut-out speed 1 Voting ann Mar 1, 2027",
    ]
  })
}

test "a blank proposal is explained, and its background stays" with test_tabs {
  play(() => {
    tab = joined("ann").open_tab("/propose")
    tab.type("Proposal", " ")
    tab.type("Background", "We lose storm hours.")
    tab.click("Open the vote")
    expect tab.is_visible("Enter a proposal of up to 140 characters.")
    expect tab.value("Background") == "We lose storm hours."
  })
}

test "a proposal is saved once, even if it's sent again after the server is killed" {
  play(() => {
    ann = joined("ann")
    proposing = Server.decisions.propose(Proposal { title: "Slow the yaw", background: "" })
    same_call = ann.with_header("idempotency-key", "k1")
    expect same_call.send(proposing) == 1
    kill()
    start([])
    expect same_call.send(proposing) == 1
    expect ann.send(Server.decisions.list()).size == 1
    expect anonymous().send(Server.decisions.list()) fails e and e.kind is :signed_out
  })
}
