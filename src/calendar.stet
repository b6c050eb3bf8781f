// The team works in Denmark, so its days are Danish days, wherever the server or a browser is.
import time { Date }
import tzdata

const denmark = tzdata.load("Europe/Copenhagen") else panic("tzdata has every capital")

pub fn day_of(moment: Moment) -> Date { denmark.to_local(moment).date }
