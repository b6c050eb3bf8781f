// What people type can be one long word, such as a signal's name. These need Chromium's layout.
import calls { Edit }
import test_tabs { css }
import server/scenarios { day, wait }
import ../share/conditions { Condition }
import ../share/values { Value }
import ./account
import ./main { play }
import ./measures
import ./records { Choice }
import ./team { adopt, adopt_with_limit, against, disputed, march, new_team, reopening, vote }

with scenarios, test_tabs

test "a title with a long word stays in its card" {
  set_time_limit(2m)
  play(() => {
    team = new_team()
    adopt_with_limit(team, title: "Raise WTG_C07_pitch_controller_cut_out_wind_speed_limit")
    tab = team.bo.open_tab("/")
    tab.resize(360, 800)
    expect not tab.overflows_horizontally(css("html"))
  })
}

test "every screen fits a phone, with each text as long and as wide as it can be" {
  set_time_limit(3m)
  play(() => {
    team = new_team()
    measure_id = team.ann.send(Server.measures.add("W".repeat(80), "W".repeat(24)))
    _ = team.bo.send(Server.account.rename(Edit.of("Bo", "W".repeat(100))))

    // The first will be crossed, the second will hold, the third stays open, and the fourth is
    // reopened.
    for threshold in [1, 2, 3, -1_000_000_000] {
      id = disputed(team, title: "W".repeat(140))
      condition = Condition { measure_id, direction: :above, threshold: Value(threshold) }
      vote(team.bo, id, Choice { ..against(condition), reason: "W".repeat(1_000) })
      if threshold < 3 { adopt(team.lea, id, ["W".repeat(100)]) }
    }

    wait(day)
    measurement_id =
      team.bo.send(Server.measures.record(measure_id, march(2), 2, "W".repeat(1_000)))
    team.bo.send(
      reopening(team, measurement_id, whose: "W".repeat(100), id: 4, note: "W".repeat(1_000))
    )
    tab = team.lea.open_tab("/")
    tab.resize(360, 800)
    addresses: List<Text> = [
      "/", "/decisions", "/decisions/1", "/decisions/3", "/decisions/4", "/measures", "/measures/2",
      "/people",
    ]
    too_wide = addresses.filter(address => {
      tab.visit(address)
      tab.overflows_horizontally(css("html"))
    })

    expect too_wide == []
  })
}
