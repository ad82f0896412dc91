// These tests run the real main on a simulated network, disk and clock.
import tasks
import server/scenarios {
  checkpoint, power_loss, send_sigterm, set_disk_fault, start, wait, write_bytes,
}
import ./helpers { column, up_to, usual_limits }
import ./scenes/harness {
  cut_power_and_restart, passphrase, reconnect, send, set_up, set_up_chart, sign_in, token_of,
  with_server,
}

with scenarios

test "nothing is run for a client without a token" {
  with_server(() => {
    (first_line, rejection) = each(("AUTH guess", "bad_token"), ("STATUS m", "not_signed_in"))
    reply = write_bytes("stranger", "{first_line}\nCHART m 2 0 1\n", 1s)
    expect reply.bytes().utf8_lossy().lines().map(line => line.words().get(1)) == [rejection]
    expect reply.is_closed()

    sign_in("ann", "ann")
    expect send("ann", "STATUS m").starts_with("ERR no_chart")
  })
}

test "a stranger gets the same refusal however close its guess is, and whatever is stored" {
  with_server(() => {
    if each(false, true) { set_up_chart() }
    token = token_of("ann")
    (first_line, refusal) = each<(Text, Text)>(
      ("AUTH {token.first_bytes(token.size - 1)}", "ERR bad_token nobody has that token"),
      ("AUTH {token}n", "ERR bad_token nobody has that token"),
      ("AUTH {token.upper_ascii()}", "ERR bad_token nobody has that token"),
      ("AUTH ann:{token}", "ERR bad_token nobody has that token"),
      ("AUTH ann", "ERR bad_token nobody has that token"),
      ("STATUS m", "ERR not_signed_in the first line has to be AUTH and a token"),
    )
    expect send("stranger", first_line) == refusal
  })
}

test "a token with spaces in it signs in" {
  with_server(() => { expect send("rig", "AUTH {passphrase}") == "OK old-rig rig" })
}

test "the history names the engineer who was signed in" {
  with_server(() => {
    set_up_chart()
    expect send("bo", "CORRECT m 2 1 2 typo").starts_with("OK")
    expect column(send("ann", "HISTORY m"), "by") == ["ann", "ann", "bo"]
  })
}

test "a rig can't do an engineer's work" {
  with_server(() => {
    expect send("ann", "AUTH {token_of("ann")}") == "OK ann engineer"
    expect send("rig", "AUTH {token_of("rig")}") == "OK rig rig"
    expect send("ann", "CHART m 2 -50 50") == "OK"
    expect send("rig", "RESULT m 1 5").starts_with("OK")
    expect send("rig", "STATUS m").starts_with("OK")
    for request in [
      "CHART n 2 0 1",
      "BATCHES m",
      "APPROVE m 1 20",
      "CORRECT m 1 5 0 oops",
      "RECALIBRATE m 1 oops",
      "ACKNOWLEDGE m 1 1 1 fine",
      "EPISODES m",
      "EPISODE m 1",
      "FINDINGS m open",
    ] {
      expect send("rig", request) == "ERR forbidden only an engineer may do that"
    }
  })
}

test "a chart survives a power failure" {
  with_server(() => {
    set_up([])
    expect send("ann", "CHART m 2 -50 50") == "OK"
    cut_power_and_restart()
    expect send("ann", "STATUS m").starts_with("OK chart=m batch-size=2 spec=-50..50")
  })
}

test "a line that isn't a command closes the connection, and the lines after it aren't run" {
  with_server(() => {
    for connection in ["confused", "ann"] { sign_in(connection, "ann") }
    reply = write_bytes("confused", "HELLO\nCHART m 2 0 1\n", 1s)
    expect reply.bytes() == "ERR unknown_command there's no such command\n"
    expect reply.is_closed()
    expect send("ann", "STATUS m") == "ERR no_chart there's no such chart"
  })
}

test "a line that's too long is refused" {
  with_server(() => {
    sign_in("ann", "ann")
    expect send("ann", "STATUS {"m".repeat(5_000)}").starts_with("ERR line_too_long")
  })
}

test "a shutdown doesn't wait for an idle client" {
  with_server(() => {
    sign_in("ann", "ann")
    since = checkpoint()
    send_sigterm()
    expect since.exit_codes() == [0]
    expect checkpoint().at - since.at < 1000
  })
}

test "limits, findings and the history survive a power failure" {
  with_server(() => {
    set_up_chart()
    expect send("rig", "RESULT m 41 8 11") == "OK raised=2 withdrawn=0"
    expect send("ann", "CORRECT m 42 11 9 typo") == "OK raised=0 withdrawn=1"
    expect send("ann", "RECALIBRATE m 43 new lens") == "OK raised=0 withdrawn=0"
    requests = ["STATUS m", "BATCHES m", "BASELINES m", "FINDINGS m", "FINDING m 1", "HISTORY m"]
    before = requests.map(request => send("ann", request))
    expect before.all(reply => reply.starts_with("OK"))

    cut_power_and_restart()
    expect requests.map(request => send("bo", request)) == before
  })
}

test "a line of results that's rejected partway saves none of them" {
  with_server(() => {
    set_up_chart()
    expect send("rig", "RESULT m 44 1").starts_with("OK")
    expect send("rig", "RESULT m 41 20 20 1 2").starts_with("ERR conflict")
    expect send("ann", "BATCHES m 20") == "OK 1\nbatch=22 results=43..44 values=?,1"
  })
}

test "a result that can't be saved isn't confirmed or charted, and can be sent again" {
  with_server(() => {
    set_up_chart()
    set_disk_fault(:full)
    expect send("rig", "RESULT m 41 4 5").starts_with("ERR unavailable")
    expect send("ann", "FINDINGS m") == "OK 0"

    set_disk_fault(:ok)
    sign_in("rig-again", "rig")
    expect send("rig-again", "RESULT m 41 4 5") == "OK raised=1 withdrawn=0"
  })
}

test "rigs that complete a batch at once, and repeat each other, raise its finding once" {
  with_server(() => {
    set_up_chart()
    for i in 0..4 { sign_in("rig-{i}", "rig") }
    replies =
      simulate(only: [], () => tasks.map_index(4, i => send("rig-{i}", "RESULT m {41 + i % 2} 5")))
    expect replies.sorted()
      == List<Text>.filled(3, "OK raised=0 withdrawn=0") + ["OK raised=1 withdrawn=0"]
    expect send("ann", "FINDINGS m").starts_with("OK 1\n")
  })
}

test "of two engineers who correct a result at once, only one succeeds" {
  with_server(() => {
    set_up_chart()
    replies = simulate(
      only: [],
      () => tasks.map(
        [("ann", 2), ("bo", 3)],
        ((name, value)) => send(name, "CORRECT m 2 1 {value} typo"),
      ),
    )
    expect replies.map(reply => reply.words().get(1) else "").sorted()
      == ["raised=0", "stale_value"]
  })
}

test "a recalibration that races the end of a run leaves no run standing" {
  with_server(() => {
    set_up_chart()
    replies = simulate(
      only: [],
      () => tasks.all(
        () => send("rig", "RESULT m 41{" 1".repeat(18)}"),
        () => send("ann", "RECALIBRATE m 50 new lens"),
      ),
    )
    expect replies is ("OK raised=1 withdrawn=0", "OK raised=0 withdrawn=1")
      | ("OK raised=0 withdrawn=0", "OK raised=0 withdrawn=0")
    expect send("ann", "FINDINGS m") == "OK 0"
  })
}

test "a resend that overtakes a slow write counts once, and is only confirmed once it's on disk" {
  with_server(() => {
    set_up_chart()
    sign_in("ann-again", "ann")
    expect send("rig", "RESULT m 41 11") == "OK raised=1 withdrawn=0"
    set_disk_fault(:slow(2s))
    expect write_bytes("ann", "CORRECT m 41 11 1 typo\n", 100ms).bytes().is_empty()
    expect send("ann-again", "HISTORY m 2") == "OK 0"
    expect send("ann-again", "CORRECT m 41 11 1 typo") == "OK raised=0 withdrawn=0"

    power_loss()
    set_disk_fault(:ok)
    start([])
    reconnect()
    expect send("ann", "HISTORY m 2").starts_with("OK 1\n")
    expect send("ann", "FINDINGS m") == "OK 0"
  })
}

// Call this after a simulated fault. A write goes on after its client is cut off, and a read
// doesn't see it until it's on disk.
fn let_writes_finish_and_reconnect() {
  wait(10s)
  reconnect()
}

// This runs many times, each with a different fault inside `simulate`: a crash, a power loss, a
// full disk or a failed sync, at each write and sync in turn.
test "whatever fails, a result is saved with its finding or not at all, and a confirmed one is kept" {
  with_server(() => {
    set_up_chart()
    reply = simulate(() => send("rig", "RESULT m 41 4 5"))
    let_writes_finish_and_reconnect()

    status = send("ann", "STATUS m")
    was_saved = status.contains(" last-result=42 ") and status.contains(" standing=1 ")
    was_dropped = status.contains(" last-result=40 ") and status.contains(" standing=0 ")
    expect was_saved or (was_dropped and not reply.starts_with("OK"))

    expect send("ann", "RESULT m 41 4 5") == "OK raised={if was_saved { 0 } else { 1 }} withdrawn=0"
  })
}

test "whatever fails, a withdrawal is saved with its cause or not at all, and a confirmed one is kept" {
  with_server(() => {
    set_up_chart()
    expect send("rig", "RESULT m 41{" 1".repeat(18)}") == "OK raised=1 withdrawn=0"
    request = each("CORRECT m 50 1 -1 typo", "RECALIBRATE m 50 new lens")
    reply = simulate(() => send("ann", request))
    let_writes_finish_and_reconnect()

    was_saved = send("ann", "HISTORY m 2") != "OK 0"
    expect was_saved or not reply.starts_with("OK")
    expect send("ann", "FINDING m 1").contains(" status=withdrawn\n") == was_saved
    expect send("ann", "BATCHES m 24").contains(" values=1,-1 ")
      == (was_saved and request.starts_with("CORRECT"))

    expect send("ann", request) == "OK raised=0 withdrawn={if was_saved { 0 } else { 1 }}"
    expect send("ann", "HISTORY m 2").starts_with("OK 1\n")
  })
}

test "a correction that races the end of a run and a resend leaves the run with the new value" {
  with_server(() => {
    set_up_chart()
    sign_in("rig-again", "rig")
    expect send("rig", "RESULT m 41{" 1".repeat(16)}") == "OK raised=0 withdrawn=0"
    replies = simulate(
      only: [],
      () => tasks.all(
        () => send("rig", "RESULT m 57 1 1"),
        () => send("ann", "CORRECT m 41 1 2 typo"),
        () => send("rig-again", "RESULT m 41 1"),
      ),
    )
    expect replies
      is ("OK raised=1 withdrawn=0", "OK raised=0 withdrawn=0", "OK raised=0 withdrawn=0")
    expect send("ann", "FINDING m 1").contains("\nresult=41 value=2 ")
  })
}

test "a correction that's sent again doesn't undo a colleague's reversal of it" {
  with_server(() => {
    set_up_chart()
    expect send("rig", "RESULT m 41 11") == "OK raised=1 withdrawn=0"
    expect send("ann", "CORRECT m 41 11 1 typo") == "OK raised=0 withdrawn=1"
    expect send("bo", "CORRECT m 41 1 11 it was real") == "OK raised=1 withdrawn=0"

    cut_power_and_restart()
    expect send("ann", "CORRECT m 41 11 1 typo").starts_with("ERR superseded ")
    expect send("ann", "STATUS m").ends_with(" out-of-spec=1 open=1 open-out-of-spec=1")
    expect send("ann", "CORRECT m 41 11 1 checked with bo") == "OK raised=0 withdrawn=1"
  })
}

test "a correction that found its work done doesn't undo a later reversal, even after a restart" {
  with_server(() => {
    set_up([])
    expect send("ann", "CHART p 2 -10 10") == "OK"
    expect send("ann", "RESULT p 1 15 5") == "OK raised=1 withdrawn=0"
    expect send("ann", "CORRECT p 1 15 7 typo") == "OK raised=0 withdrawn=1"
    expect send("bo", "CORRECT p 1 15 7 typo") == "OK raised=0 withdrawn=0"
    expect send("ann", "CORRECT p 1 7 15 it was real") == "OK raised=1 withdrawn=0"

    cut_power_and_restart()
    expect send("bo", "CORRECT p 1 15 7 typo").starts_with("ERR superseded ")
    expect send("bo", "BATCHES p").contains(" values=15,5 ")
    expect column(send("bo", "HISTORY p"), "entry") == up_to(3)
    expect send("bo", "CORRECT p 1 15 7 checked again") == "OK raised=0 withdrawn=1"
  })
}

test "whatever fails, neither of two engineers who got OK for one correction can make it again" {
  with_server(() => {
    set_up_chart()
    (names, request) = (["ann", "bo"], "CORRECT m 2 1 2 typo")
    replies = simulate(() => tasks.map(names, name => send(name, request)))
    let_writes_finish_and_reconnect()

    reversal = send("ann", "CORRECT m 2 2 1 it was right")
    for i, name in names {
      if not replies[i].starts_with("OK") { continue }
      expect reversal == "OK raised=0 withdrawn=0"
      expect send(name, request).starts_with("ERR superseded ")
    }
  })
}

const too_far_ahead = "ERR too_far_ahead a rig may begin at most 1000 above last-result, but an engineer can send this result"

test "a rig's wild result number doesn't hold up new limits" {
  with_server(() => {
    set_up([])
    expect send("ann", "CHART m 2 -10 10") == "OK"
    expect send("rig", "RESULT m 1{" -1 1".repeat(20)}") == "OK raised=0 withdrawn=0"
    expect send("ann", "APPROVE m 1 20").starts_with("OK")
    expect send("rig", "RESULT m 4100001 0 1") == too_far_ahead
    expect send("rig", "STATUS m")
      .contains(" last-result=40 complete-batches=20 incomplete-batches=0 ")

    expect send("rig", "RESULT m 41{" -0.5 0.5".repeat(20)}") == "OK raised=0 withdrawn=0"
    expect send("ann", "APPROVE m 21 40")
      == "OK raised=0 withdrawn=0 baseline=2 period=21..40 starts=41"
        + " center=0 mean-limits=-1.88..1.88 range-limits=0..3.267"
    expect send("rig", "RESULT m 81 2.5 3") == "OK raised=1 withdrawn=0"

    // A refused line raises nothing, and only a line's first number counts.
    expect send("rig", "RESULT m 1083 99") == too_far_ahead
    expect send("rig", "STATUS m").ends_with(" standing=1 out-of-spec=0 open=1 open-out-of-spec=0")
    for request in ["RESULT m 1082 0 0 0", "RESULT m 83 0 0", "RESULT m 1082 0 0 0"] {
      expect send("rig", request) == "OK raised=0 withdrawn=0"
      expect send("rig", "STATUS m").contains(" last-result=1084 ")
    }

    // The limit survives a restart, and follows a result whose batch is incomplete.
    cut_power_and_restart()
    expect send("rig", "RESULT m 2085 0") == too_far_ahead
    for number in [2084, 3084] {
      expect send("rig", "RESULT m {number} 0") == "OK raised=0 withdrawn=0"
    }
  })
}

test "a rig carries on from a high number once an engineer has sent it" {
  with_server(() => {
    set_up_chart()  // The results of m give a rig no more room on e.
    expect send("ann", "CHART e 5 -1 1") == "OK"
    expect send("rig", "RESULT e 1001 0") == too_far_ahead
    expect send("rig", "STATUS e").contains(" last-result=0 ")
    expect send("rig", "RESULT e 1000 0") == "OK raised=0 withdrawn=0"

    expect send("rig", "RESULT e 50001 0.5") == too_far_ahead
    expect send("ann", "RESULT e 50001 0.5") == "OK raised=0 withdrawn=0"
    expect send("rig", "RESULT e 50001 0.5 0.25") == "OK raised=0 withdrawn=0"
    expect send("rig", "STATUS e")
      .contains(" last-result=50002 complete-batches=0 incomplete-batches=2 ")
  })
}

test "a line that's too far ahead and has another fault is told of that one" {
  with_server(() => {
    set_up([])
    expect send("ann", "CHART e 5 -1 1") == "OK"
    expect send("rig", "RESULT nowhere 900000 1").starts_with("ERR no_chart ")
    expect send("rig", "RESULT e 900000 abc").starts_with("ERR bad_value ")
    expect send("rig", "RESULT e 1000000000000000 0 0").starts_with("ERR bad_number ")
  })
}

test "rigs that skip at once are each held to the results that were saved before theirs" {
  with_server(() => {
    set_up_chart()
    numbers = [1040, 2040, 3040, 4041]
    for number in numbers { sign_in("rig-{number}", "rig") }
    replies = simulate(
      only: [],
      () => tasks.map(numbers, number => send("rig-{number}", "RESULT m {number} 0")),
    )

    // Each of the first three needs the one before it, and the last is out of reach of them all.
    saved = replies.count(reply => reply != too_far_ahead)
    expect 1 <= saved <= 3 and replies[..saved].all(reply => reply == "OK raised=0 withdrawn=0")
    expect send("rig", "STATUS m")
      .contains(" last-result={numbers[saved - 1]} complete-batches=20 incomplete-batches={saved} ")
  })
}

test "whatever fails, a rig's line isn't saved without the engineer's result that let it in" {
  with_server(() => {
    set_up_chart()
    (_, reply) = simulate(
      () => tasks.all(() => send("ann", "RESULT m 5000 0"), () => send("rig", "RESULT m 6000 0"))
    )
    let_writes_finish_and_reconnect()

    batches = send("ann", "BATCHES m 20")
    (has_engineers, has_rigs) = (batches.contains("batch=2500 "), batches.contains("batch=3000 "))
    expect has_engineers or not has_rigs
    expect has_rigs or not reply.starts_with("OK")

    expect send("rig", "RESULT m 6000 0")
      == if has_engineers { "OK raised=0 withdrawn=0" } else { too_far_ahead }
  })
}

test "engineers who acknowledge at once, and resend, close each finding once and miss a new one" {
  with_server(() => {
    set_up_chart()
    sign_in("ann-again", "ann")
    expect send("rig", "RESULT m 41 4 5 4 5") == "OK raised=2 withdrawn=0"
    (replies, _) = simulate(
      only: [],
      () => tasks.all(
        () => tasks.map(
          ["ann", "bo", "ann-again"],
          name => send(name, "ACKNOWLEDGE m 1 99 2 seen"),
        ),
        () => send("rig", "RESULT m 45 4 5"),
      ),
    )
    expect replies.sorted() == ["OK acknowledged=0", "OK acknowledged=0", "OK acknowledged=2"]
    expect column(send("ann", "HISTORY m"), "entry") == up_to(3)
    expect send("ann", "EPISODES m").starts_with("OK 1\nbatches=21..23 findings=3 open=1 ")
  })
}

test "a correction that races an acknowledgement leaves the finding open just if it's saved second" {
  with_server(() => {
    set_up_chart()
    expect send("rig", "RESULT m 41 11") == "OK raised=1 withdrawn=0"
    replies = simulate(
      only: [],
      () => tasks.all(
        () => send("ann", "ACKNOWLEDGE m 21 21 1 seen"),
        () => send("bo", "CORRECT m 41 11 12 typo"),
      ),
    )
    expect replies is ("OK acknowledged=1", "OK raised=0 withdrawn=0")
    open = if send("ann", "HISTORY m 3").contains(" event=corrected ") { 1 } else { 0 }
    expect send("ann", "STATUS m").ends_with(" open={open} open-out-of-spec={open}")
  })
}

test "whatever fails, an acknowledgement is saved whole or not at all, and a confirmed one is kept" {
  with_server(() => {
    set_up_chart()
    for number in [41, 99, 43] {
      expect send("rig", "RESULT m {number} 11") == "OK raised=1 withdrawn=0"
    }

    wait(900ms)  // The store's upkeep, which comes once a second, then meets the faults too.
    request = "ACKNOWLEDGE m 21 22 3 seen"
    reply = simulate(() => send("ann", request))
    let_writes_finish_and_reconnect()

    was_saved = send("ann", "HISTORY m 2") != "OK 0"
    expect was_saved or not reply.starts_with("OK")
    open: List<Text> = if was_saved { ["2"] } else { up_to(3) }
    expect column(send("ann", "FINDINGS m open"), "finding") == open
    expect send("ann", "STATUS m").ends_with(" open={open.size} open-out-of-spec={open.size}")

    expect send("ann", request) == "OK acknowledged={if was_saved { 0 } else { 2 }}"
    expect column(send("ann", "HISTORY m"), "entry") == up_to(3)
  })
}

test "engineers who leave a batch out at once make one baseline, whenever that batch is completed" {
  with_server(() => {
    set_up_chart()
    expect send("rig", "RESULT m 41 0") == "OK raised=0 withdrawn=0"
    (anns, bos, rigs) = simulate(
      only: [],
      () => tasks.all(
        () => send("ann", "APPROVE m 1 21 without 21"),
        () => send("bo", "APPROVE m 1 21 without 21 21"),
        () => send("rig", "RESULT m 42 9"),
      ),
    )
    expect anns == bos and anns.ends_with(" {usual_limits} without=21")
    expect column(send("ann", "BASELINES m"), "baseline") == up_to(2)
    expect rigs == "OK raised=2 withdrawn=0"
    judge = if anns.contains(" starts=21 ") { 2 } else { 1 }
    expect send("ann", "FINDING m 1").contains(" baseline={judge} ")
  })
}

test "whatever fails, a baseline is saved with its left-out batches or not at all" {
  with_server(() => {
    set_up_chart()
    request = "APPROVE m 1 22 without 22 21"
    reply = simulate(() => send("ann", request))
    let_writes_finish_and_reconnect()

    was_saved = send("ann", "HISTORY m 2") != "OK 0"
    expect was_saved or not reply.starts_with("OK")
    baseline = "baseline=2 period=1..22 starts=21 {usual_limits} without=21,22"
    expect send("ann", "BASELINES m 1") == if was_saved { "OK 1\n{baseline}" } else { "OK 0" }
    expect send("ann", request) == "OK raised=0 withdrawn=0 {baseline}"
  })
}

test "a rig that loses every eighth batch raises no run, and sees the missing batches in its status" {
  with_server(() => {
    set_up(["CHART t 2 -10 10", "RESULT t 1{" -1 1".repeat(20)}", "APPROVE t 1 20"])
    for batch in 21..=101 {
      if batch % 8 == 4 { continue }
      expect send("rig", "RESULT t {2 * batch - 1} 2 4") == "OK raised=0 withdrawn=0"
    }

    line =
      "chart=t batch-size=2 spec=-10..10 last-result=202 complete-batches=91 incomplete-batches=0"
        + " missing-batches=10 baseline=1 standing=0 out-of-spec=0 open=0 open-out-of-spec=0"
    expect send("rig", "STATUS t") == "OK {line}"
    expect send("ann", "CHARTS") == "OK 1\n{line}"
  })
}
