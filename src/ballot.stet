// The villagers' votes on one sky.
import ./message { Message }
import ./players { Player }

pub data Vote { voter: Player, message: Message }

// The votes are in the order that they were cast.
pub type Ballot { pub readonly votes: List<Vote> }
  claim every voter: Player { @votes.count(vote => vote.voter == voter) <= 1 }

pub fn Ballot.new() -> Ballot { Ballot { votes: [] } }

// A new vote replaces the voter's earlier one.
pub fn Ballot.cast(edit self, vote: Vote) {
  claim @votes.has(vote)
  claim every other in old @votes { other.voter == vote.voter or @votes.has(other) }
  claim every other in @votes { other == vote or (old @votes).has(other) }

  if @votes.has(vote) { return }
  @votes.retain(other => other.voter != vote.voter)
  @votes.push(vote)
}

pub fn Ballot.has_voted(self, voter: Player) -> Bool { @votes.any(vote => vote.voter == voter) }

fn Ballot.support(self, message: Message) -> Int { @votes.count(vote => vote.message == message) }

// The message with the most votes. Among equals, it's the one with the oldest vote.
pub fn Ballot.leader(self) -> Message? {
  claim (result is none) == @votes.is_empty()
  claim if result is some(leader) {
    every vote in @votes { @support(vote.message) <= @support(leader) }
  }

  @votes.min_by(vote => -@support(vote.message))?.message
}

pub fn Ballot.is_tied(self) -> Bool {
  leader = @leader() else return false
  @votes.any(vote => vote.message != leader and @support(vote.message) == @support(leader))
}
