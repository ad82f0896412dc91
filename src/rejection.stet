// Why a request was rejected. The client gets "ERR", the case's name and the explanation.
pub table Rejection | explanation: Str {
  not_signed_in     | "the first line has to be AUTH and a token"
  bad_token         | "nobody has that token"
  forbidden         | "only an engineer may do that"
  unknown_command   | "there's no such command"
  bad_encoding      | "a line has to be in UTF-8"
  bad_arguments     | "the command takes other arguments"
  bad_name          | "a name is 1 to 100 letters, digits or - _ . / @"
  bad_value         | "a value is between -1e9 and 1e9, with at most 6 decimal places"
  bad_number        | "a result or a batch has a number from 1 to 10^15"
  bad_note          | "a note can't hold control characters"
  bad_batch_size    | "a batch holds 2 to 10 results"
  bad_specification | "the low end of a specification has to be below the high end"
  chart_exists      | "a chart with other settings has that name"
  no_chart          | "there's no such chart"
  no_result         | "that result hasn't arrived"
  no_finding        | "the chart has no such finding"
  no_episode        | "no standing finding covers that batch"
  conflict          | "that result was already sent with another value"
  too_far_ahead     | "a rig may begin at most 1000 above last-result, but an engineer can send this result"
  stale_value       | "that result doesn't have the value that you're correcting"
  superseded        | "you made that correction and it was undone, so give a new note to redo it"
  bad_period        | "a baseline period is 20 to 1000 batches long, and any that are left out have to be in it and leave at least 20"
  incomplete_period | "a result in that period hasn't arrived"
  flat_baseline     | "the results in that period vary too little to set limits"
  old_period        | "a first baseline has to begin within the latest 2500 batches"
  line_too_long     | "a line holds at most 4096 bytes"
  busy              | "the server is busy, so connect again later"
  unavailable       | "the store failed, so send the request again later"
}

pub fn Rejection.reply(self) -> Text { "ERR {@name} {@explanation}" }
