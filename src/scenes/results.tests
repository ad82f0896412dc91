// Lines of results that are odd, are refused, skip ahead or get lost, through the whole server.
import server/scenarios
import ./harness { cut_power_and_restart, send, set_up, set_up_chart, too_far_ahead, with_server }

with scenarios

test "a value may be written in several ways, with any spacing and CRLF" {
  with_server(() => {
    set_up(["CHART v 6 -10 10"])
    expect send("ann", "RESULT\tv  1 +1.5 .5 5. 1e-3 0.1000000 -0\r") == "OK raised=0 withdrawn=0"
    expect send("ann", "BATCHES v")
      == "OK 1\nbatch=1 results=1..6 values=1.5,0.5,5,0.001,0.1,0 mean=1.1835 range=5"
  })
}

test "a line of results that's rejected partway saves none of them" {
  with_server(() => {
    set_up_chart()
    expect send("rig", "RESULT m 44 1").starts_with("OK")
    expect send("rig", "RESULT m 41 20 20 1 2").starts_with("ERR conflict")
    expect send("ann", "BATCHES m 20") == "OK 1\nbatch=22 results=43..44 values=?,1"
  })
}

test "a rig's wild result number doesn't hold up new limits" {
  with_server(() => {
    set_up([])
    expect send("ann", "CHART m 2 -10 10") == "OK"
    expect send("rig", "RESULT m 1{" -1 1".repeat(20)}") == "OK raised=0 withdrawn=0"
    expect send("ann", "APPROVE m 1 20").starts_with("OK")
    expect send("rig", "RESULT m 4100001 0 1") == too_far_ahead
    expect send("rig", "STATUS m")
      .contains(" last-result=40 complete-batches=20 incomplete-batches=0 ")

    expect send("rig", "RESULT m 41{" -0.5 0.5".repeat(20)}") == "OK raised=0 withdrawn=0"
    expect send("ann", "APPROVE m 21 40")
      == "OK raised=0 withdrawn=0 baseline=2 period=21..40 starts=41"
        + " center=0 mean-limits=-1.88..1.88 range-limits=0..3.267"
    expect send("rig", "RESULT m 81 2.5 3") == "OK raised=1 withdrawn=0"

    // A refused line raises nothing, and only a line's first number counts.
    expect send("rig", "RESULT m 1083 99") == too_far_ahead
    expect send("rig", "STATUS m").ends_with(" standing=1 out-of-spec=0 open=1 open-out-of-spec=0")
    for request in ["RESULT m 1082 0 0 0", "RESULT m 83 0 0", "RESULT m 1082 0 0 0"] {
      expect send("rig", request) == "OK raised=0 withdrawn=0"
      expect send("rig", "STATUS m").contains(" last-result=1084 ")
    }

    // The limit survives a restart, and follows a result whose batch is incomplete.
    cut_power_and_restart()
    expect send("rig", "RESULT m 2085 0") == too_far_ahead
    for number in [2084, 3084] {
      expect send("rig", "RESULT m {number} 0") == "OK raised=0 withdrawn=0"
    }
  })
}

test "a rig carries on from a high number once an engineer has sent it" {
  with_server(() => {
    set_up_chart()  // The results of m give a rig no more room on e.
    expect send("ann", "CHART e 5 -1 1") == "OK"
    expect send("rig", "RESULT e 1001 0") == too_far_ahead
    expect send("rig", "STATUS e").contains(" last-result=0 ")
    expect send("rig", "RESULT e 1000 0") == "OK raised=0 withdrawn=0"

    expect send("rig", "RESULT e 50001 0.5") == too_far_ahead
    expect send("ann", "RESULT e 50001 0.5") == "OK raised=0 withdrawn=0"
    expect send("rig", "RESULT e 50001 0.5 0.25") == "OK raised=0 withdrawn=0"
    expect send("rig", "STATUS e")
      .contains(" last-result=50002 complete-batches=0 incomplete-batches=2 ")
  })
}

test "a line that's too far ahead and has another fault is told of that one" {
  with_server(() => {
    set_up([])
    expect send("ann", "CHART e 5 -1 1") == "OK"
    expect send("rig", "RESULT nowhere 900000 1").starts_with("ERR no_chart ")
    expect send("rig", "RESULT e 900000 abc").starts_with("ERR bad_value ")
    expect send("rig", "RESULT e 1000000000000000 0 0").starts_with("ERR bad_number ")
  })
}

test "a rig that loses every eighth batch raises no run, and sees the missing batches in its status" {
  with_server(() => {
    set_up(["CHART t 2 -10 10", "RESULT t 1{" -1 1".repeat(20)}", "APPROVE t 1 20"])
    for batch in 21..=101 {
      if batch % 8 == 4 { continue }
      expect send("rig", "RESULT t {2 * batch - 1} 2 4") == "OK raised=0 withdrawn=0"
    }

    line =
      "chart=t batch-size=2 spec=-10..10 last-result=202 complete-batches=91 incomplete-batches=0"
        + " missing-batches=10 baseline=1 standing=0 out-of-spec=0 open=0 open-out-of-spec=0"
    expect send("rig", "STATUS t") == "OK {line}"
    expect send("ann", "CHARTS") == "OK 1\n{line}"
  })
}
