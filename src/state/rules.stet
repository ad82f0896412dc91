// The rules that every change has to follow. Nothing is saved if one is broken. A `guard_rule` is
// checked on each write, and a `keeps_rule` is also proved for every request.
part of state

pub State is saved_state.Stored {
  // The proved rules have to be here, since a `proved require` in a helper can't see the request.
  fn rules(before: State, after: State, edit tx: saved_state.Tx) {
    charts_are_fixed = after.charts.all_old_rows(before.charts, _ => false)
    kept_charts =
      tx.keeps_rule("a chart's batch size and specification never change", charts_are_fixed)
    proved require kept_charts

    results_are_kept = after.batches.all_changes(before.batches, (_, old_batch, new_batch) => {
      earlier = old_batch else return true
      new_batch is some(later) and later.keeps_what_was_sent(earlier)
    })

    kept_results = tx.keeps_rule("what a rig sent is never changed or removed", results_are_kept)
    proved require kept_results

    corrections_are_recorded = audit.corrections_are_recorded(before, after)
    kept_corrections =
      tx.keeps_rule("a value only changes with a recorded correction", corrections_are_recorded)
    proved require kept_corrections

    entries_are_true = audit.entries_are_true(before, after)
    kept_entries = tx.keeps_rule("what the history records has happened", entries_are_true)
    proved require kept_entries

    history_is_fixed = after.history.all_old_rows(before.history, _ => false)
    kept_history = tx.keeps_rule("the history is never rewritten", history_is_fixed)
    proved require kept_history

    confirmations_are_fixed =
      after.confirmed_corrections.all_old_rows(before.confirmed_corrections, _ => false)
    kept_confirmations =
      tx.keeps_rule("a confirmed correction is never forgotten", confirmations_are_fixed)
    proved require kept_confirmations

    baselines_are_fixed = after.baselines.all_old_rows(before.baselines, _ => false)
    kept_baselines =
      tx.keeps_rule("approved limits are never changed or removed", baselines_are_fixed)
    proved require kept_baselines

    recalibrations_are_fixed = after.recalibrations.all_old_rows(before.recalibrations, _ => false)
    kept_recalibrations =
      tx.keeps_rule("a recalibration is never changed or removed", recalibrations_are_fixed)
    proved require kept_recalibrations

    guard_batches(before, after, edit tx)
    guard_findings(before, after, edit tx)
    guard_patterns(before, after, edit tx)
    guard_marks(before, after, edit tx)
  }
}

fn guard_batches(before: State, after: State, edit tx: saved_state.Tx) {
  tx.guard_rule("a batch has its chart's size", audit.batches_fit(before, after))
  tx.guard_rule(
    "a batch that was judged never gets other limits",
    audit.baselines_look_ahead(before, after),
  )
}

fn guard_findings(before: State, after: State, edit tx: saved_state.Tx) {
  findings_are_kept = after.findings.all_changes(before.findings, (_, old_finding, new_finding) => {
    earlier = old_finding else return true
    new_finding is some(later) and earlier.may_become(later)
  })

  tx.guard_rule("a finding keeps its results, and a withdrawal is final", findings_are_kept)
  tx.guard_rule("a new finding stands, and fits its chart", audit.new_findings_fit(before, after))
  tx.guard_rule("a withdrawal names what caused it", audit.withdrawals_have_causes(before, after))
}

fn guard_patterns(before: State, after: State, edit tx: saved_state.Tx) {
  tx.guard_rule(
    "no run or trend spans a recalibration",
    audit.recalibrations_are_respected(before, after),
  )
  tx.guard_rule(
    "the standing findings are just those in the data",
    audit.findings_match_data(before, after),
  )
  tx.guard_rule(
    "a finding is only withdrawn once its pattern is gone",
    audit.withdrawn_patterns_are_gone(before, after),
  )
}

fn guard_marks(before: State, after: State, edit tx: saved_state.Tx) {
  tx.guard_rule("a mark fits its findings", audit.marks_fit(before, after))
  tx.guard_rule(
    "a finding that changes loses its mark",
    audit.changed_findings_are_unmarked(before, after),
  )
  tx.guard_rule(
    "only a recorded acknowledgement closes a finding",
    audit.marks_are_recorded(before, after),
  )
  tx.guard_rule(
    "an acknowledgement closes all and only what it names, once",
    audit.acknowledgements_are_true(before, after),
  )
}
