// Approving baselines, leaving batches out of them and outdating them, through the whole server.
import server/scenarios
import ../helpers { column, lines_of, summaries, up_to, usual_limits }
import ./harness { cut_power_and_restart, send, set_up, with_server }

with scenarios

// Of 21 batches, the ninth is spoiled.
const spoiled_chart: List<Text> = [
  "CHART a 2 -10 10",
  "RESULT a 1{" -1 1".repeat(8)} 0 9{" -1 1".repeat(12)}",
]

// Of 22 batches, batch 3 lacks a result, and batch 10 has none.
const incomplete_chart: List<Text> = [
  "CHART b 2 -10 10",
  "RESULT b 1 -1 1 -1 1 -1",
  "RESULT b 7{" -1 1".repeat(6)}",
  "RESULT b 21{" -1 1".repeat(12)}",
]

test "a spoiled batch is left out of the limits and still judged, and a restart keeps the list" {
  with_server(() => {
    set_up(spoiled_chart)
    baseline = "baseline=1 period=1..21 starts=1 {usual_limits} without=9"
    expect send("ann", "APPROVE a 1 21 without 9") == "OK raised=2 withdrawn=0 {baseline}"
    expect summaries(send("ann", "FINDINGS a"))
      == ["1 mean-above-limit unusual 17..18", "2 range-above-limit unusual 17..18"]

    cut_power_and_restart()
    expect send("ann", "APPROVE a 1 21 without 9 9") == "OK raised=0 withdrawn=0 {baseline}"
    expect send("ann", "BASELINES a") == "OK 1\n{baseline}"
    expect column(send("ann", "HISTORY a"), "entry") == up_to(2)
  })
}

test "incomplete batches have to be left out, and are judged once they're complete" {
  with_server(() => {
    set_up(spoiled_chart + ["APPROVE a 1 21 without 9"] + incomplete_chart)  // b counts from 1 too.
    for request in ["APPROVE b 1 22", "APPROVE b 1 22 without 3"] {
      expect send("ann", request).starts_with("ERR incomplete_period ")
    }

    expect send("ann", "APPROVE b 1 22 without 10 3 10")
      == "OK raised=0 withdrawn=0 baseline=1 period=1..22 starts=1 {usual_limits} without=3,10"
    expect send("rig", "RESULT b 6 9") == "OK raised=2 withdrawn=0"
    expect column(send("ann", "HISTORY b"), "entry") == up_to(2)
  })
}

test "approving a period again without its spoiled batch replaces the spoiled limits" {
  with_server(() => {
    steady = " -0.5 0.5".repeat(10)
    set_up(spoiled_chart + ["APPROVE a 1 21 without 9", "RESULT a 43{steady} 0 3{steady}"])
    expect send("ann", "APPROVE a 22 42")
      == "OK raised=0 withdrawn=0 baseline=2 period=22..42 starts=43"
        + " center=0.071429 mean-limits=-1.987618..2.130476 range-limits=0..3.578143"

    limits = "center=0 mean-limits=-1.88..1.88 range-limits=0..3.267"
    expect send("ann", "APPROVE a 22 42 without 32")
      == "OK raised=0 withdrawn=0 baseline=3 period=22..42 starts=43 {limits} without=32"
    expect send("ann", "RESULT a 85 1.5 2.5") == "OK raised=1 withdrawn=0"
    expect lines_of(send("ann", "FINDING a 3"))[1] == "batch=43 mean=2 range=1 baseline=3 {limits}"
  })
}

test "a bad approval is told why, and saves nothing" {
  with_server(() => {
    set_up(incomplete_chart + ["APPROVE b 1 22 without 3 10", "RESULT b 6 9"])
    for (connection, request, rejection) in [
      ("ann", "APPROVE b 1 22 without 3 10 11", "bad_period"),
      ("ann", "APPROVE b 1 22 without 10 23", "bad_period"),
      ("ann", "APPROVE b 1 22 without", "bad_arguments"),
      ("ann", "APPROVE b 1 22 except 3 10", "bad_arguments"),
      ("ann", "APPROVE b 1 22 without 0", "bad_number"),
      ("ann", "APPROVE b 1 22 without 3,10", "bad_number"),
      ("ann", "APPROVE nowhere 1 22 without 23", "no_chart"),
      ("rig", "APPROVE b 1 22 without 3 10", "forbidden"),
    ] {
      expect send(connection, request).starts_with("ERR {rejection} ")
    }

    expect column(send("ann", "HISTORY b"), "entry") == up_to(2)
  })
}

test "a period has 1,000 batches at most, even if all but 20 are left out" {
  with_server(() => {
    set_up(["CHART c 2 -10 10", "RESULT c 1{" -1 1".repeat(20)}"])
    expect send("ann", "APPROVE c 1 1001 without {up_to(1001)[20..].join(" ")}")
      .starts_with("ERR bad_period ")
    expect send("ann", "APPROVE c 1 1000 without {up_to(1000)[20..].join(" ")}")
      == "OK raised=0 withdrawn=0 baseline=1 period=1..1000 starts=1 {usual_limits}"
        + " without={up_to(1000)[20..].join(",")}"
  })
}

test "correcting a spoiled value marks its baseline as outdated, until it's approved again" {
  with_server(() => {
    results = "RESULT q 1{" -1 1".repeat(8)} -30 30{" -1 1".repeat(12)}"
    set_up(["CHART q 2 -100 100", results, "APPROVE q 1 21"])
    expect send("ann", "CORRECT q 17 -30 -1 typo") == "OK raised=1 withdrawn=0 outdated-baseline=1"
    expect send("ann", "CORRECT q 18 30 1 typo") == "OK raised=0 withdrawn=2 outdated-baseline=1"

    cut_power_and_restart()
    expect send("ann", "CORRECT q 18 30 1 typo") == "OK raised=0 withdrawn=0 outdated-baseline=1"
    expect send("ann", "RESULT q 43{" 4 6".repeat(5)}") == "OK raised=0 withdrawn=0"
    for request in ["STATUS q", "CHARTS"] {
      expect send("ann", request).ends_with(" open-out-of-spec=0 outdated-baseline=1")
    }

    expect send("ann", "APPROVE q 1 21")
      == "OK raised=0 withdrawn=0 baseline=2 period=1..21 starts=27 {usual_limits}"
    expect send("ann", "STATUS q").ends_with(" open-out-of-spec=0")
  })
}
