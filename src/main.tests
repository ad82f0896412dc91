// Races and failures, on the whole server. scenes/ has the harness, and each feature's sessions.
import tasks
import server/scenarios { power_loss, set_disk_fault, start, wait, write_bytes }
import ./helpers { column, up_to, usual_limits }
import ./scenes/harness {
  cut_power_and_restart, reconnect, send, set_up, set_up_chart, sign_in, too_far_ahead, with_server,
}

with scenarios

// ## Races, which run many times, with the tasks inside `simulate` in different orders

test "rigs that complete a batch at once, and repeat each other, raise its finding once" {
  with_server(() => {
    set_up_chart()
    for i in 0..4 { sign_in("rig-{i}", "rig") }
    replies =
      simulate(only: [], () => tasks.map_index(4, i => send("rig-{i}", "RESULT m {41 + i % 2} 5")))
    expect replies.sorted()
      == List<Text>.filled(3, "OK raised=0 withdrawn=0") + ["OK raised=1 withdrawn=0"]
    expect send("ann", "FINDINGS m").starts_with("OK 1\n")
  })
}

test "rigs that skip at once are each held to the results that were saved before theirs" {
  with_server(() => {
    set_up_chart()
    numbers = [1040, 2040, 3040, 4041]
    for number in numbers { sign_in("rig-{number}", "rig") }
    replies = simulate(
      only: [],
      () => tasks.map(numbers, number => send("rig-{number}", "RESULT m {number} 0")),
    )

    // Each of the first three needs the one before it, and the last is out of reach of them all.
    saved = replies.count(reply => reply != too_far_ahead)
    expect 1 <= saved <= 3 and replies[..saved].all(reply => reply == "OK raised=0 withdrawn=0")
    expect send("rig", "STATUS m")
      .contains(" last-result={numbers[saved - 1]} complete-batches=20 incomplete-batches={saved} ")
  })
}

test "engineers who leave a batch out at once make one baseline, whenever that batch is completed" {
  with_server(() => {
    set_up_chart()
    expect send("rig", "RESULT m 41 0") == "OK raised=0 withdrawn=0"
    (anns, bos, rigs) = simulate(
      only: [],
      () => tasks.all(
        () => send("ann", "APPROVE m 1 21 without 21"),
        () => send("bo", "APPROVE m 1 21 without 21 21"),
        () => send("rig", "RESULT m 42 9"),
      ),
    )
    expect anns == bos and anns.ends_with(" {usual_limits} without=21")
    expect column(send("ann", "BASELINES m"), "baseline") == up_to(2)
    expect rigs == "OK raised=2 withdrawn=0"
    judge = if anns.contains(" starts=21 ") { 2 } else { 1 }
    expect send("ann", "FINDING m 1").contains(" baseline={judge} ")
  })
}

test "of two engineers who correct a result at once, only one succeeds" {
  with_server(() => {
    set_up_chart()
    replies = simulate(
      only: [],
      () => tasks.map(
        [("ann", 2), ("bo", 3)],
        ((name, value)) => send(name, "CORRECT m 2 1 {value} typo"),
      ),
    )
    expect replies.map(reply => reply.words().get(1) else "").sorted()
      == ["raised=0", "stale_value"]
  })
}

test "a correction that races the end of a run and a resend leaves the run with the new value" {
  with_server(() => {
    set_up_chart()
    sign_in("rig-again", "rig")
    expect send("rig", "RESULT m 41{" 1".repeat(16)}") == "OK raised=0 withdrawn=0"
    replies = simulate(
      only: [],
      () => tasks.all(
        () => send("rig", "RESULT m 57 1 1"),
        () => send("ann", "CORRECT m 41 1 2 typo"),
        () => send("rig-again", "RESULT m 41 1"),
      ),
    )
    expect replies
      is ("OK raised=1 withdrawn=0", "OK raised=0 withdrawn=0", "OK raised=0 withdrawn=0")
    expect send("ann", "FINDING m 1").contains("\nresult=41 value=2 ")
  })
}

test "a recalibration that races the end of a run leaves no run standing" {
  with_server(() => {
    set_up_chart()
    replies = simulate(
      only: [],
      () => tasks.all(
        () => send("rig", "RESULT m 41{" 1".repeat(18)}"),
        () => send("ann", "RECALIBRATE m 50 new lens"),
      ),
    )
    expect replies is ("OK raised=1 withdrawn=0", "OK raised=0 withdrawn=1")
      | ("OK raised=0 withdrawn=0", "OK raised=0 withdrawn=0")
    expect send("ann", "FINDINGS m") == "OK 0"
  })
}

test "engineers who acknowledge at once, and resend, close each finding once and miss a new one" {
  with_server(() => {
    set_up_chart()
    sign_in("ann-again", "ann")
    expect send("rig", "RESULT m 41 4 5 4 5") == "OK raised=2 withdrawn=0"
    (replies, _) = simulate(
      only: [],
      () => tasks.all(
        () => tasks.map(
          ["ann", "bo", "ann-again"],
          name => send(name, "ACKNOWLEDGE m 1 99 2 seen"),
        ),
        () => send("rig", "RESULT m 45 4 5"),
      ),
    )
    expect replies.sorted() == ["OK acknowledged=0", "OK acknowledged=0", "OK acknowledged=2"]
    expect column(send("ann", "HISTORY m"), "entry") == up_to(3)
    expect send("ann", "EPISODES m").starts_with("OK 1\nbatches=21..23 findings=3 open=1 ")
  })
}

test "a correction that races an acknowledgement leaves the finding open just if it's saved second" {
  with_server(() => {
    set_up_chart()
    expect send("rig", "RESULT m 41 11") == "OK raised=1 withdrawn=0"
    replies = simulate(
      only: [],
      () => tasks.all(
        () => send("ann", "ACKNOWLEDGE m 21 21 1 seen"),
        () => send("bo", "CORRECT m 41 11 12 typo"),
      ),
    )
    expect replies is ("OK acknowledged=1", "OK raised=0 withdrawn=0")
    open = if send("ann", "HISTORY m 3").contains(" event=corrected ") { 1 } else { 0 }
    expect send("ann", "STATUS m").ends_with(" open={open} open-out-of-spec={open}")
  })
}

// ## One failure at a chosen time

test "a chart survives a power failure" {
  with_server(() => {
    set_up([])
    expect send("ann", "CHART m 2 -50 50") == "OK"
    cut_power_and_restart()
    expect send("ann", "STATUS m").starts_with("OK chart=m batch-size=2 spec=-50..50")
  })
}

test "limits, findings and the history survive a power failure" {
  with_server(() => {
    set_up_chart()
    expect send("rig", "RESULT m 41 8 11") == "OK raised=2 withdrawn=0"
    expect send("ann", "CORRECT m 42 11 9 typo") == "OK raised=0 withdrawn=1"
    expect send("ann", "RECALIBRATE m 43 new lens") == "OK raised=0 withdrawn=0"
    requests = ["STATUS m", "BATCHES m", "BASELINES m", "FINDINGS m", "FINDING m 1", "HISTORY m"]
    before = requests.map(request => send("ann", request))
    expect before.all(reply => reply.starts_with("OK"))

    cut_power_and_restart()
    expect requests.map(request => send("bo", request)) == before
  })
}

test "a result that can't be saved isn't confirmed or charted, and can be sent again" {
  with_server(() => {
    set_up_chart()
    set_disk_fault(:full)
    expect send("rig", "RESULT m 41 4 5").starts_with("ERR unavailable")
    expect send("ann", "FINDINGS m") == "OK 0"

    set_disk_fault(:ok)
    sign_in("rig-again", "rig")
    expect send("rig-again", "RESULT m 41 4 5") == "OK raised=1 withdrawn=0"
  })
}

test "a resend that overtakes a slow write counts once, and is only confirmed once it's on disk" {
  with_server(() => {
    set_up_chart()
    sign_in("ann-again", "ann")
    expect send("rig", "RESULT m 41 11") == "OK raised=1 withdrawn=0"
    set_disk_fault(:slow(2s))
    expect write_bytes("ann", "CORRECT m 41 11 1 typo\n", 100ms).bytes().is_empty()
    expect send("ann-again", "HISTORY m 2") == "OK 0"
    expect send("ann-again", "CORRECT m 41 11 1 typo") == "OK raised=0 withdrawn=0"

    power_loss()
    set_disk_fault(:ok)
    start([])
    reconnect()
    expect send("ann", "HISTORY m 2").starts_with("OK 1\n")
    expect send("ann", "FINDINGS m") == "OK 0"
  })
}

// ## Any failure at any time
// Each of these runs many times, with a different fault inside `simulate`: a crash, a power loss, a
// full disk or a failed sync, at each write and sync in turn.

// Call this after a simulated fault. A write goes on after its client is cut off, and a read
// doesn't see it until it's on disk.
fn let_writes_finish_and_reconnect() {
  wait(10s)
  reconnect()
}

test "whatever fails, a result is saved with its finding or not at all, and a confirmed one is kept" {
  with_server(() => {
    set_up_chart()
    reply = simulate(() => send("rig", "RESULT m 41 4 5"))
    let_writes_finish_and_reconnect()

    status = send("ann", "STATUS m")
    was_saved = status.contains(" last-result=42 ") and status.contains(" standing=1 ")
    was_dropped = status.contains(" last-result=40 ") and status.contains(" standing=0 ")
    expect was_saved or (was_dropped and not reply.starts_with("OK"))

    expect send("ann", "RESULT m 41 4 5") == "OK raised={if was_saved { 0 } else { 1 }} withdrawn=0"
  })
}

test "whatever fails, a rig's line isn't saved without the engineer's result that let it in" {
  with_server(() => {
    set_up_chart()
    (_, reply) = simulate(
      () => tasks.all(() => send("ann", "RESULT m 5000 0"), () => send("rig", "RESULT m 6000 0"))
    )
    let_writes_finish_and_reconnect()

    batches = send("ann", "BATCHES m 20")
    (has_engineers, has_rigs) = (batches.contains("batch=2500 "), batches.contains("batch=3000 "))
    expect has_engineers or not has_rigs
    expect has_rigs or not reply.starts_with("OK")

    expect send("rig", "RESULT m 6000 0")
      == if has_engineers { "OK raised=0 withdrawn=0" } else { too_far_ahead }
  })
}

test "whatever fails, a baseline is saved with its left-out batches or not at all" {
  with_server(() => {
    set_up_chart()
    request = "APPROVE m 1 22 without 22 21"
    reply = simulate(() => send("ann", request))
    let_writes_finish_and_reconnect()

    was_saved = send("ann", "HISTORY m 2") != "OK 0"
    expect was_saved or not reply.starts_with("OK")
    baseline = "baseline=2 period=1..22 starts=21 {usual_limits} without=21,22"
    expect send("ann", "BASELINES m 1") == if was_saved { "OK 1\n{baseline}" } else { "OK 0" }
    expect send("ann", request) == "OK raised=0 withdrawn=0 {baseline}"
  })
}

test "whatever fails, a withdrawal is saved with its cause or not at all, and a confirmed one is kept" {
  with_server(() => {
    set_up_chart()
    expect send("rig", "RESULT m 41{" 1".repeat(18)}") == "OK raised=1 withdrawn=0"
    request = each("CORRECT m 50 1 -1 typo", "RECALIBRATE m 50 new lens")
    reply = simulate(() => send("ann", request))
    let_writes_finish_and_reconnect()

    was_saved = send("ann", "HISTORY m 2") != "OK 0"
    expect was_saved or not reply.starts_with("OK")
    expect send("ann", "FINDING m 1").contains(" status=withdrawn\n") == was_saved
    expect send("ann", "BATCHES m 24").contains(" values=1,-1 ")
      == (was_saved and request.starts_with("CORRECT"))

    expect send("ann", request) == "OK raised=0 withdrawn={if was_saved { 0 } else { 1 }}"
    expect send("ann", "HISTORY m 2").starts_with("OK 1\n")
  })
}

test "whatever fails, neither of two engineers who got OK for one correction can make it again" {
  with_server(() => {
    set_up_chart()
    (names, request) = (["ann", "bo"], "CORRECT m 2 1 2 typo")
    replies = simulate(() => tasks.map(names, name => send(name, request)))
    let_writes_finish_and_reconnect()

    reversal = send("ann", "CORRECT m 2 2 1 it was right")
    for i, name in names {
      if not replies[i].starts_with("OK") { continue }
      expect reversal == "OK raised=0 withdrawn=0"
      expect send(name, request).starts_with("ERR superseded ")
    }
  })
}

test "whatever fails, an acknowledgement is saved whole or not at all, and a confirmed one is kept" {
  with_server(() => {
    set_up_chart()
    for number in [41, 99, 43] {
      expect send("rig", "RESULT m {number} 11") == "OK raised=1 withdrawn=0"
    }

    wait(900ms)  // The store's upkeep, which comes once a second, then meets the faults too.
    request = "ACKNOWLEDGE m 21 22 3 seen"
    reply = simulate(() => send("ann", request))
    let_writes_finish_and_reconnect()

    was_saved = send("ann", "HISTORY m 2") != "OK 0"
    expect was_saved or not reply.starts_with("OK")
    open: List<Text> = if was_saved { ["2"] } else { up_to(3) }
    expect column(send("ann", "FINDINGS m open"), "finding") == open
    expect send("ann", "STATUS m").ends_with(" open={open.size} open-out-of-spec={open.size}")

    expect send("ann", request) == "OK acknowledged={if was_saved { 0 } else { 2 }}"
    expect column(send("ann", "HISTORY m"), "entry") == up_to(3)
  })
}
