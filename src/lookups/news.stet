// Looking up what a mail says. The job that sends it has no `User`, so these read the tables
// without one, and main.stet lets nothing else call them.
part of state

// What a mail tells a dissenter: which limit has been crossed, and by what.
pub data News { title: Text, measure: Measure, limit: Condition, crossing: Point }

// Gives the latest crossing of the first limit that has one.
pub fn State.news_of(self, id: Int) -> News? {
  claim (result is not none) == @is_reopenable(id)
  claim if result is some(it) { @is_true_news(id, it) }

  decision = try @decisions.get(id)
  :adopted(day) = decision.status else return none
  accepted = @limits.all().under(id).to_list()
  prove every (key, limit) in accepted { key.0 == id and @limit_at(key) == limit.condition }
  for at, (_, Limit { condition: limit }) in accepted {
    invariant every (_, done) in accepted[..at] { not @is_crossed(done.condition, day) }

    crossing = limit.latest_crossing(day, @find_points(limit, day)) else continue
    measure = @measures.get(limit.measure_id) else panic("a limit's measure exists")
    return News { title: decision.proposal.title, measure, limit, crossing }
  }

  none
}

pub fn State.still_crosses(self, id: Int, news: News) -> Bool {
  claim if result { @crosses_now(id, news.limit, news.crossing) }

  some(:adopted(day)) = @decisions.get(id)?.status else return false
  news.limit.judge(day, news.crossing) is :crossed
    and @find_points(news.limit, day).has(news.crossing)
}
