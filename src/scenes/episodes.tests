// Reading episodes and acknowledging them, through the whole server.
import server/scenarios
import ../helpers { column, lines_of, up_to }
import ./harness { cut_power_and_restart, send, set_up, with_server }

with scenarios

const approved_chart: List<Text> = [
  "CHART m 2 -10 10",
  "RESULT m 1{" -1 1".repeat(20)}",
  "APPROVE m 1 20",
]

// A loose clamp shifts batches 21 to 30, as findings 1 to 12. Finding 13 is in batch 32.
const loose_clamp: List<Text> =
  approved_chart + ["RESULT m 41{" 3 5".repeat(10)}", "RESULT m 61 -1 1 11"]

// Entries 3 and 4 close findings 1 to 12.
const tightened_clamp: List<Text> =
  loose_clamp + ["ACKNOWLEDGE m 22 30 11 loose clamp", "ACKNOWLEDGE m 21 30 12 clamp tightened"]

// Entry 5 makes batches 21 to 32 one episode, of 14 findings, and entry 6 leaves none of them open.
const one_closed_episode: List<Text> =
  tightened_clamp + ["CORRECT m 61 -1 3 wrong row", "ACKNOWLEDGE m 21 32 14 same clamp"]

test "a loose clamp is read as one episode, apart from a later result that's out of spec" {
  with_server(() => {
    set_up(approved_chart)
    expect send("ann", "EPISODES m") == "OK 0"
    expect send("ann", "RESULT m 41{" 3 5".repeat(10)}") == "OK raised=12 withdrawn=0"
    expect send("ann", "RESULT m 61 -1 1 11") == "OK raised=1 withdrawn=0"
    for request in ["STATUS m", "CHARTS"] {
      expect send("ann", request).ends_with(" standing=13 out-of-spec=1 open=13 open-out-of-spec=1")
    }

    expect column(send("ann", "EPISODE m 25"), "finding") == up_to(12)
    expect column(send("ann", "EPISODE m 25 10"), "finding") == ["11", "12"]
    expect send("ann", "EPISODE m 31").starts_with("ERR no_episode ")
    expect send("ann", "EPISODES m") == """
      OK 2
      batches=21..30 findings=12 open=12 latest=12 verdict=unusual values=3..5 triggers=mean-above-limit:10,run-above-center:2
      batches=32..32 findings=1 open=1 latest=13 verdict=out-of-spec values=11..11 triggers=result-out-of-spec:1
      """
  })
}

test "an acknowledgement closes the findings that it names, which then show its entry" {
  with_server(() => {
    set_up(loose_clamp)
    expect send("ann", "ACKNOWLEDGE m 22 30 11 loose clamp") == "OK acknowledged=9"
    expect column(send("ann", "FINDINGS m open"), "finding") == ["1", "10", "12", "13"]
    lines = lines_of(send("ann", "FINDING m 2"))
    expect lines.size == 5 and lines[0].ends_with(" status=standing acknowledged=3")
    expect lines[4].starts_with("entry=3 at=")
    expect lines[4].ends_with(
      " by=ann event=acknowledged batches=22..30 latest=11 findings=9 note=loose clamp"
    )
    expect send("ann", "HISTORY m").ends_with("\n{lines[4]}")
  })
}

test "an episode leaves the open list once its last findings are acknowledged, and they still stand" {
  with_server(() => {
    set_up(loose_clamp + ["ACKNOWLEDGE m 22 30 11 loose clamp"])
    expect send("bo", "ACKNOWLEDGE m 21 30 12 clamp tightened") == "OK acknowledged=3"
    expect send("ann", "ACKNOWLEDGE m 21 30 12 clamp tightened") == "OK acknowledged=0"
    expect column(send("ann", "HISTORY m"), "entry") == up_to(4)
    expect column(send("ann", "EPISODES m"), "batches") == ["32..32"]
    expect send("ann", "EPISODES m all").starts_with("OK 2\nbatches=21..30 findings=12 open=0 ")
    expect column(send("ann", "FINDINGS m"), "finding") == up_to(13)
  })
}

test "a correction joins an acknowledged episode to an open one" {
  with_server(() => {
    set_up(tightened_clamp)
    expect send("ann", "CORRECT m 61 -1 3 wrong row") == "OK raised=1 withdrawn=0"
    expect send("ann", "EPISODES m all") == """
      OK 1
      batches=21..32 findings=14 open=2 latest=14 verdict=out-of-spec values=1..11 triggers=mean-above-limit:10,result-out-of-spec:1,run-above-center:3
      """
    expect send("ann", "ACKNOWLEDGE m 21 32 14 same clamp") == "OK acknowledged=2"
    expect send("ann", "STATUS m").ends_with(" standing=14 out-of-spec=1 open=0 open-out-of-spec=0")
  })
}

test "findings that a correction opens are only closed by a new note, even after a restart" {
  with_server(() => {
    set_up(one_closed_episode)
    expect send("bo", "CORRECT m 42 5 4.6 misread") == "OK raised=0 withdrawn=0"
    open = send("ann", "FINDINGS m open")
    expect column(open, "finding") == ["1", "10"]
    expect lines_of(open).all(line => line.ends_with(" status=standing"))

    cut_power_and_restart()
    expect send("ann", "ACKNOWLEDGE m 21 30 12 clamp tightened") == "OK acknowledged=0"
    expect send("ann", "FINDINGS m open") == open
    expect send("ann", "ACKNOWLEDGE m 21 30 12 checked again") == "OK acknowledged=2"
    for number in [1, 10] {
      expect lines_of(send("ann", "FINDINGS m"))[number - 1].ends_with(" acknowledged=8")
    }

    expect send("bo", "CORRECT m 42 5 4.6 misread") == "OK raised=0 withdrawn=0"
    expect send("ann", "FINDINGS m open") == "OK 0"
  })
}

test "a recalibration splits an acknowledged episode, and a finding that comes back is open" {
  with_server(() => {
    set_up(one_closed_episode)
    cut_power_and_restart()
    expect send("ann", "RECALIBRATE m 60 stage levelled") == "OK raised=0 withdrawn=2"
    expect send("ann", "CORRECT m 63 11 1 extra digit") == "OK raised=0 withdrawn=1"
    expect lines_of(send("ann", "FINDING m 13"))[0].ends_with(" status=withdrawn")
    expect send("ann", "CORRECT m 63 1 11 it was right") == "OK raised=1 withdrawn=0"
    expect column(send("ann", "EPISODES m all 21"), "batches") == ["30..30", "32..32"]
    expect send("ann", "EPISODES m all") == """
      OK 3
      batches=21..29 findings=10 open=0 latest=10 verdict=unusual values=3..5 triggers=mean-above-limit:9,run-above-center:1
      batches=30..30 findings=1 open=0 latest=11 verdict=unusual values=3..5 triggers=mean-above-limit:1
      batches=32..32 findings=1 open=1 latest=15 verdict=out-of-spec values=11..11 triggers=result-out-of-spec:1
      """

    // The open finding is above `latest`, so no range of batches takes it in.
    expect send("ann", "ACKNOWLEDGE m 1 1000000000000000 14 x") == "OK acknowledged=0"
    expect send("rig", "STATUS m").ends_with(" standing=12 out-of-spec=1 open=1 open-out-of-spec=1")
  })
}

test "a bad request about episodes is told why, and closes nothing" {
  with_server(() => {
    set_up(tightened_clamp)
    for (connection, request, rejection) in [
      ("rig", "EPISODES m", "forbidden"),
      ("rig", "EPISODE m 32", "forbidden"),
      ("rig", "ACKNOWLEDGE m 32 32 13 fine", "forbidden"),
      ("ann", "ACKNOWLEDGE m 32 32 13", "bad_arguments"),
      ("ann", "ACKNOWLEDGE m 33 32 13 x", "bad_arguments"),
      ("ann", "EPISODES m standing", "bad_arguments"),
      ("ann", "ACKNOWLEDGE m 32 32 0 x", "bad_number"),
      ("ann", "ACKNOWLEDGE nowhere 1 2 1 x", "no_chart"),
      ("ann", "ACKNOWLEDGE m 32 32 14 x", "no_finding"),
    ] {
      expect send(connection, request).starts_with("ERR {rejection} ")
    }

    expect send("rig", "STATUS m").ends_with(" standing=13 out-of-spec=1 open=1 open-out-of-spec=1")
  })
}

test "episodes come in pages, and one acknowledgement can close many" {
  with_server(() => {
    set_up(loose_clamp)  // Its episodes aren't listed for p.
    expect send("ann", "CHART p 2 0 1") == "OK"
    expect send("ann", "RESULT p 1{" 2 0 0 0".repeat(150)}") == "OK raised=150 withdrawn=0"
    odd = List<Text>.filled_by(150, i => "{2 * i + 1}..{2 * i + 1}")
    expect column(send("ann", "EPISODES p"), "batches") == odd[..100]
    expect column(send("ann", "EPISODES p open 199"), "batches") == odd[100..]
    expect send("ann", "ACKNOWLEDGE p 1 240 150 wrong unit") == "OK acknowledged=120"
    expect column(send("ann", "EPISODES p"), "batches") == odd[120..]
  })
}
