// Why a request was refused. The client gets "ERR", the case's name and its explanation, so the
// names can't change. This is the only place where `ballot` means the list of candidates.
pub table Rejection | explanation: Str {
  auth              | "begin with AUTH and a valid token"
  denied            | "that isn't for your kind of token"
  busy              | "try again later"
  unknown           | "there's no such command"
  args              | "wrong number of arguments"
  bad_name          | "a name is 1 to 32 of a-z, 0-9 and -, and a precinct is region/name"
  bad_number        | "a number is malformed or out of range"
  unranked          | "the editors haven't ranked that source"
  untrusted         | "the editors don't trust that source's figures"
  missing           | "there's no such precinct or region"
  ballot            | "a race has 2 to 32 candidates, with different names"
  counts            | "give name=votes for every candidate, once each"
  not_open          | "the editors haven't opened the count"
  in_use            | "there are reports that depend on it"
  gone              | "there's no such report, or its source has replaced it"
  too_many          | "that's above registration, which has to be raised first"
  no_votes          | "that's a figure of the ballots cast, so it has no votes to count"
  final             | "the precinct has a final report, so REOPEN it first"
  stale             | "that would discard a later report from its source, so REJECT that first"
  full              | "the desk has no room for another"
}
