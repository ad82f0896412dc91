// The lists of findings, and what leaves them as they are, through the whole server.
import server/scenarios
import ../helpers { column, lines_of, up_to }
import ./harness { cut_power_and_restart, send, set_up, with_server }

with scenarios

const no_change = "OK raised=0 withdrawn=0"

// Findings 2 and 3 are acknowledged, 3 and 4 are out of spec, and 5 is withdrawn. The history has
// four entries.
fn set_up_five_findings() {
  set_up(["CHART f 2 -10 10", "RESULT f 1{" -1 1".repeat(20)}", "APPROVE f 1 20"])
  expect send("ann", "RESULT f 41 4 5 0 11 -4 -5") == "OK raised=5 withdrawn=0"
  expect send("ann", "ACKNOWLEDGE f 22 22 3 seen") == "OK acknowledged=2"
  expect send("ann", "CORRECT f 46 -5 1 typo") == "OK raised=0 withdrawn=1"
}

test "each filter lists its own findings, above `after`" {
  with_server(() => {
    set_up_five_findings()
    (arguments, numbers) = each<(Text, List<Text>)>(
      ("standing 1", ["2", "3", "4"]),
      ("out-of-spec 2", ["3", "4"]),
      ("open", ["1", "4"]),
      ("open 1", ["4"]),
      ("withdrawn", ["5"]),
      ("withdrawn 5", []),
    )
    expect column(send("ann", "FINDINGS f {arguments}"), "finding") == numbers
  })
}

test "a bad request for findings is told why, before its chart or its sender's role is looked at" {
  with_server(() => {
    set_up_five_findings()
    for (connection, request, rejection) in [
      ("ann", "FINDINGS f all", "bad_arguments"),
      ("ann", "FINDINGS f 1", "bad_arguments"),
      ("ann", "FINDINGS f out_of_spec", "bad_arguments"),
      ("ann", "FINDINGS f open 1 2", "bad_arguments"),
      ("ann", "FINDINGS nowhere all", "bad_arguments"),
      ("ann", "FINDINGS f open x", "bad_number"),
      ("rig", "FINDINGS f open", "forbidden"),
      ("rig", "ACKNOWLEDGE f 2 1 1 x", "bad_arguments"),
    ] {
      expect send(connection, request).starts_with("ERR {rejection} ")
    }
  })
}

test "a correction to the same value opens no finding, and isn't in the history" {
  with_server(() => {
    set_up_five_findings()
    expect send("ann", "CORRECT f 44 11 11 checked") == no_change
    expect column(send("ann", "FINDINGS f open"), "finding") == ["1", "4"]
    expect column(send("ann", "HISTORY f"), "entry") == up_to(4)
  })
}

test "a correction that was refused hasn't had its turn, even after a restart" {
  with_server(() => {
    set_up_five_findings()
    expect send("bo", "CORRECT f 44 12 13 reread").starts_with("ERR stale_value ")
    expect send("ann", "CORRECT f 44 11 12 reread") == no_change
    expect column(send("ann", "FINDINGS f open"), "finding") == up_to(4)

    cut_power_and_restart()
    expect send("bo", "CORRECT f 44 12 13 reread") == no_change
    expect lines_of(send("ann", "HISTORY f"))[5]
      .ends_with(" by=bo event=corrected result=44 from=12 to=13 note=reread")
  })
}

test "a second recalibration at the same result changes nothing, not even the note" {
  with_server(() => {
    set_up_five_findings()
    expect send("ann", "RECALIBRATE f 47 new lens") == no_change
    expect send("bo", "RECALIBRATE f 47 new mirror") == no_change
    entries = lines_of(send("ann", "HISTORY f 4"))
    expect entries.size == 1
    expect entries[0].ends_with(" by=ann event=recalibrated before-result=47 note=new lens")
  })
}
