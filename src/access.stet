// Who may see and do what. Queries and mutations don't test the caller themselves.
part of state

// ## Reading
// The whole team sees the same rows. Each of these takes a `User`, which only a signed-in request
// has, so a query that's open to visitors can't show any.

// Gives the newest first, each with its number.
pub fn State.all_decisions(self, _reader: User) -> List<(Int, Decision)> {
  @decisions.all().reversed().to_list()
}

pub fn State.all_measures(self, _reader: User) -> List<(Int, Measure)> { @measures.all().to_list() }

pub fn State.measure(self, _reader: User, id: Int) -> Measure { @find_measure(id) }

// Gives them in order of date, each with its id, and includes those that were withdrawn.
pub fn State.measurements_of(self, _reader: User, measure_id: Int) -> List<(Text, Measurement)> {
  rows = @measurements.all().under(measure_id).map(row => (row.key().1, row.value()))
  rows.sorted_by(((_, measurement)) => measurement.date)
}

fn State.find_measure(self, id: Int) -> Measure {
  @measures.get(id) else fail calls.not_found("There's no such measure.")
}

// ## Acting
// Each refusal says why someone may not do a thing, or is none if they may. Queries ask these too,
// so the page offers only what the server would allow.

// An admin can do all that a lead can.
pub fn is_lead(rank: Int) -> Bool { rank >= Role.lead.rank() }

// A lead gets no exception, since hiding a measurement would be a way round a limit.
pub fn withdrawing_refusal(measurement: Measurement, user_id: Str) -> Str? {
  if measurement.recorder_id != user_id {
    return "Only the person who typed in a measurement can withdraw it."
  }

  if measurement.withdrawal is not none { "That has already been withdrawn." } else { none }
}

fn refuse_if(refusal: Str?) {
  if refusal is some(reason) { fail calls.forbidden(reason) }
}
