const sheep: Message = Message { action: :hide, thing: :sheep, place: :hill }
const apples: Message = Message { ..sheep, thing: :apples }

fn ballot_of(votes: [(Player, Message)]) -> Ballot {
  var ballot = Ballot.new()
  for (voter, message) in votes { ballot.cast(Vote { voter, message }) }
  ballot
}

test "an empty ballot has no leader, and isn't tied" {
  expect Ballot.new().leader() is none and not Ballot.new().is_tied()
}

test "the most votes lead, even without the first" {
  ballot = ballot_of([(:ada, sheep), (:bram, apples), (:cleo, apples)])
  expect ballot.leader() == apples and not ballot.is_tied()
}

test "voting again adds no weight, and the oldest vote leads a tie" {
  ballot = ballot_of([(:ada, sheep), (:bram, apples), (:bram, apples), (:ada, sheep)])
  expect ballot.leader() == sheep and ballot.is_tied()
}

test "a changed vote replaces the old one" {
  ballot = ballot_of([(:ada, sheep), (:bram, apples), (:ada, apples)])
  expect ballot.votes.size == 2 and ballot.leader() == apples and not ballot.is_tied()
}
