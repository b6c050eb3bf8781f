// What people type can be one long word, such as a signal's name. These need Chromium's layout.
import test_tabs { css }
import server/scenarios
import ./main { play }
import ./team { adopt, disputed, new_team }

with scenarios, test_tabs

test "a title with a long word stays in its card" {
  set_time_limit(2m)
  play(() => {
    team = new_team()
    adopt(team.lea, disputed(team, "Raise WTG_C07_pitch_controller_cut_out_wind_speed_limit"), [
      "Bo",
    ])
    tab = team.bo.open_tab("/")
    tab.resize(360, 800)
    expect not tab.overflows_horizontally(css("html"))
  })
}
