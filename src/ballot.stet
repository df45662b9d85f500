// The villagers' votes on one sky.
import ./message { Message }
import ./players { Player }

pub data Vote { voter: Player, message: Message }

// The votes are in the order that they were cast.
pub type Ballot { pub readonly votes: List<Vote> }
  claim every voter: Player { @votes.count(vote => vote.voter == voter) <= 1 }

pub fn Ballot.new() -> Ballot { Ballot { votes: [] } }

// A new vote replaces the voter's earlier one.
pub fn Ballot.cast(edit self, vote: Vote) {
  claim @votes.has(vote)
  claim every other in old @votes { other.voter == vote.voter or @votes.has(other) }
  claim every other in @votes { other == vote or (old @votes).has(other) }
  claim @votes == with_vote(old @votes, vote)

  if @votes.has(vote) { return }
  @votes.retain(other => other.voter != vote.voter)
  @votes.push(vote)
}

pub fn Ballot.has_voted(self, voter: Player) -> Bool { @votes.any(vote => vote.voter == voter) }

fn Ballot.support(self, message: Message) -> Int { @votes.count(vote => vote.message == message) }

// The message with the most votes. Among equals, it's the one with the oldest vote.
pub fn Ballot.leader(self) -> Message? {
  claim (result is none) == @votes.is_empty()
  claim if result is some(leader) {
    every vote in @votes { @support(vote.message) <= @support(leader) }
  }

  claim if result is some(leader) { leads(leader, @votes) }

  @votes.min_by(vote => -@support(vote.message))?.message
}

pub fn Ballot.is_tied(self) -> Bool {
  claim result == (not @votes.is_empty() and not has_clear_winner(@votes))

  leader = @leader() else return false
  @votes.any(vote => vote.message != leader and @support(vote.message) == @support(leader))
}

// A vote that's repeated keeps its age, and one that's changed is the newest.
pub spec fn with_vote(votes: [Vote], vote: Vote) -> [Vote] {
  if votes.has(vote) { votes } else { votes.filter(other => other.voter != vote.voter) + [vote] }
}

// Someone voted for the message, none has more votes, and any with an older vote has fewer.
pub spec fn leads(message: Message, votes: [Vote]) -> Bool {
  most = tally(message, votes)
  (every vote in votes { tally(vote.message, votes) <= most }) and any at, vote in votes {
    vote.message == message and every older in votes[..at] { tally(older.message, votes) < most }
  }
}

pub spec fn has_clear_winner(votes: [Vote]) -> Bool {
  any winner in votes {
    every vote in votes {
      vote.message == winner.message or tally(vote.message, votes) < tally(winner.message, votes)
    }
  }
}

spec fn tally(message: Message, votes: [Vote]) -> Int {
  votes.count(vote => vote.message == message)
}
