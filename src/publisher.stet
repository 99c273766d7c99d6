// The publisher adds one entry in each round, asks the witnesses to endorse the new checkpoint, and
// passes their endorsements on to the readers. No guarantee to a reader depends on this module.
import ./checkpoint { Checkpoint }
import ./history { History }
import ./message { Message }
import ./scenario { Scenario }
import ./signatures { Endorsement }
import ./submissions { submission }

pub type Publisher { scenario: Scenario, original: History }

pub fn Publisher.new(scenario: Scenario) -> Publisher {
  entries = List.filled_by(scenario.entries, index => submission(index))
  Publisher { scenario, original: History(entries) }
}

// Rounds count from 1. Each one also repeats whatever may have been lost.
pub fn Publisher.start_round(self, round: Size) -> List<Message> {
  checkpoint = @original.checkpoint(min(round, @scenario.entries))
  var messages = List<Message>()
  for witness in 0..@scenario.policy.witnesses {
    if not @original.has_heard_from(witness, checkpoint.length) {
      messages.push(:request(witness, checkpoint))
    }
  }

  messages + @announcements()
}

pub fn Publisher.receive(
  edit self,
  endorsement: Endorsement,
  checkpoint: Checkpoint,
) -> List<Message> {
  is_news = @original.collect(checkpoint.length, endorsement, @scenario.policy.threshold)
  if is_news { @announcements() } else { [] }
}

fn Publisher.announcements(self) -> List<Message> {
  best = @original.best else return []
  List.filled_by(@scenario.readers, reader => Message.announcement(reader, best))
}
