// Corrections that are sent again after a colleague's, through the whole server.
import server/scenarios
import ../helpers { column, up_to }
import ./harness { cut_power_and_restart, send, set_up, set_up_chart, with_server }

with scenarios

test "a correction that's sent again doesn't undo a colleague's reversal of it" {
  with_server(() => {
    set_up_chart()
    expect send("rig", "RESULT m 41 11") == "OK raised=1 withdrawn=0"
    expect send("ann", "CORRECT m 41 11 1 typo") == "OK raised=0 withdrawn=1"
    expect send("bo", "CORRECT m 41 1 11 it was real") == "OK raised=1 withdrawn=0"

    cut_power_and_restart()
    expect send("ann", "CORRECT m 41 11 1 typo").starts_with("ERR superseded ")
    expect send("ann", "STATUS m").ends_with(" out-of-spec=1 open=1 open-out-of-spec=1")
    expect send("ann", "CORRECT m 41 11 1 checked with bo") == "OK raised=0 withdrawn=1"
  })
}

test "a correction that found its work done doesn't undo a later reversal, even after a restart" {
  with_server(() => {
    set_up([])
    expect send("ann", "CHART p 2 -10 10") == "OK"
    expect send("ann", "RESULT p 1 15 5") == "OK raised=1 withdrawn=0"
    expect send("ann", "CORRECT p 1 15 7 typo") == "OK raised=0 withdrawn=1"
    expect send("bo", "CORRECT p 1 15 7 typo") == "OK raised=0 withdrawn=0"
    expect send("ann", "CORRECT p 1 7 15 it was real") == "OK raised=1 withdrawn=0"

    cut_power_and_restart()
    expect send("bo", "CORRECT p 1 15 7 typo").starts_with("ERR superseded ")
    expect send("bo", "BATCHES p").contains(" values=15,5 ")
    expect column(send("bo", "HISTORY p"), "entry") == up_to(3)
    expect send("bo", "CORRECT p 1 15 7 checked again") == "OK raised=0 withdrawn=1"
  })
}
