// The rules that every change has to follow, whichever mutation or job makes it. Each is checked on
// every write, and `stet prove` shows that nothing in the program can break it. They're spelled out
// in rules/.
part of state

pub State is saved_state.Stored {
  keeps_members = true
  keeps_jobs = true
  staff_role = Role.lead.rank()  // The lowest rank for an export that takes `Staff`.

  fn rules(before: State, after: State, edit tx: Tx) {
    // A new table won't compile until it's listed here. Give it a rule first.
    State {
      names,
      decisions: _,
      ballots: _,
      verdicts: _,
      limits,
      reopenings: _,
      measures: _,
      measurements: _,
    } = after

    only_own_name = names.all_changes(before.names, (id, _, _) => id == tx.user_id)
    kept_names =
      tx.keeps_rule("only a lead can set someone else's name", only_own_name or is_lead(tx.role))
    proved require kept_names

    // A ballot or a verdict shows only a name.
    kept_names_apart = tx.keeps_rule(
      "nobody is given a name that someone else has",
      names.all_changes(before.names, (id, _, row) => {
        name = row else return true
        not after.is_name_taken(name, other_than: id)
      }),
    )
    proved require kept_names_apart

    kept_limits = tx.keeps_rule(
      "nobody can move or remove an accepted limit",
      limits.all_old_rows(before.limits, _ => false),
    )
    proved require kept_limits

    kept_measures = tx.keeps_rule(
      "only a lead corrects a measure, and nobody removes one",
      corrects_as_lead(before, after, tx),
    )
    proved require kept_measures

    kept_measures_apart = tx.keeps_rule(
      "no measure is given a name that another has",
      keeps_measures_apart(before, after),
    )
    proved require kept_measures_apart

    kept_measures_in_use = tx.keeps_rule(
      "a measure keeps its name and unit while a condition or a limit is on it",
      keeps_measures_in_use(before, after),
    )
    proved require kept_measures_in_use

    kept_conditions = tx.keeps_rule(
      "a limit is accepted at an adoption, as its dissenter wrote it",
      accepts_as_written(before, after),
    )
    proved require kept_conditions

    kept_grounds = tx.keeps_rule(
      "a new vote takes a crossed limit, and a dissenter while one remains",
      reopens_on_good_grounds(before, after, tx),
    )
    proved require kept_grounds

    kept_reopenings = tx.keeps_rule(
      "a reopening says who did it and on what total, and never changes",
      has_true_reopenings(before, after, tx),
    )
    proved require kept_reopenings

    kept_measurements = tx.keeps_rule(
      "a measurement isn't from the future, and only its recorder can withdraw it",
      has_fair_measurements(before, after, tx),
    )
    proved require kept_measurements

    kept_authors = tx.keeps_rule(
      "a decision is in its author's name, and is never deleted",
      has_true_authors(before, after, tx),
    )
    proved require kept_authors

    kept_wording = tx.keeps_rule(
      "only its author rewords a proposal, before any vote",
      rewords_fairly(before, after, tx),
    )
    proved require kept_wording

    kept_ballots = tx.keeps_rule(
      "only its voter changes a ballot, while its vote is open",
      changes_own_open_ballots(before, after, tx),
    )
    proved require kept_ballots

    kept_closing = tx.keeps_rule(
      "only a lead closes a vote, and adopts only with a majority",
      closes_fairly(before, after, tx),
    )
    proved require kept_closing

    kept_waits = tx.keeps_rule(
      "no reopened vote is closed before its wait is over",
      closes_after_wait(before, after, tx),
    )
    proved require kept_waits

    kept_majorities = tx.keeps_rule(
      "no decision is overturned while more are for it than against",
      overturns_fairly(before, after),
    )
    proved require kept_majorities

    kept_verdicts = tx.keeps_rule(
      "a verdict says how its vote closed, and never changes",
      has_true_verdicts(before, after, tx),
    )
    proved require kept_verdicts

    if not tx.skips_proof {
      proved require if before.is_sound() { after.is_sound() }
    }
  }

  // A start checks these too, so they hold of rows that another release saved.
  fn invariants(before: State, after: State, edit checks: saved_state.Checks) {
    checks.guard_rule(
      "a condition's measure and a reopening's grounds exist",
      names_known_rows(before, after),
    )
    checks.guard_rule("what other rows may name is kept", keeps_named_rows(before, after))
    proved require if before.is_sound() and checks.have_passed() { after.is_sound() }
  }
}
