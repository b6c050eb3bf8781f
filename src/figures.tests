// A figure has to read the same to a Dane as to anyone else, wherever it's shown.
import test_tabs { css }
import server/scenarios { checkpoint, day, wait }
import ./main { play }
import ./team { above, adopt, against, disputed, new_team, record, vote }

with scenarios, test_tabs

test "a card doesn't show 1500 as 1,500, or one and an eighth as 1.125" {
  play(() => {
    team = new_team()
    id = disputed(team)
    vote(team.bo, id, against(above(1500)))
    adopt(team.lea, id, ["Bo"])
    wait(day)
    _ = record(team.ann, 1.125, day: 2)
    expect team.bo.open_tab("/").texts(css(".watch hgroup p, .summary"))
      == ["Bo's condition: more than 1500 a week", "Holding: 1.1250 a week on Mar 2, 2027"]
  })
}

test "a mail gives three decimals a fourth" {
  play(() => {
    team = new_team()
    adopt(team.lea, disputed(team), ["Bo"])
    wait(day)
    since = checkpoint()
    _ = record(team.ann, 7.125, day: 2)
    wait(1m)
    expect since.outgoing_calls("MAIL bo@example.com")[0].body.contains("came to 7.1250 a week")
  })
}
