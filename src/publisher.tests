import ./helpers { calm }
import ./nodes { Nodes }
import ./scenario { Conduct }

// A publisher whose requests are answered at once. Its target is entry 3 of 6.
type Scene { publisher: Publisher, nodes: Nodes }

fn Scene.new(conduct: Conduct) -> Scene {
  scenario = Scenario { ..calm(), conduct, readers: 4 }
  Scene { publisher: Publisher(scenario), nodes: Nodes(scenario.policy, scenario.corrupt, 4) }
}

// Plays this many rounds, and returns the messages that began the last.
fn Scene.play(edit self, rounds: Int) -> List<Message> {
  var messages = List<Message>()
  for _ in 0..rounds {
    messages = @publisher.start_round()
    for message in messages {
      :request(witness, checkpoint) = message else continue
      if @nodes.offer(witness, checkpoint) is :endorsed(endorsement) {
        _ = @publisher.receive(endorsement, checkpoint)
      }
    }
  }

  messages
}

// A digit for each true submission, and an x for a falsified one.
fn outline(checkpoint: Checkpoint) -> Text {
  checkpoint.entries()
    .map(entry => if entry.contains("Keep") { "{entry[1..2]}" } else { "x" })
    .join("")
}

// What each witness is asked to endorse.
fn asked(messages: [Message]) -> List<Text> {
  var outlines = List.filled(7, List<Text>())
  for message in messages {
    if message is :request(witness, checkpoint) { outlines[witness].push(outline(checkpoint)) }
  }

  outlines.map(sent => sent.join(" "))
}

fn certificates_for(reader: Size, messages: [Message]) -> List<Certificate> {
  var certificates = List<Certificate>()
  for message in messages {
    if message is :announcement(to, certificate) and to == reader { certificates.push(certificate) }
  }

  certificates
}

// What each reader is shown.
fn shown(messages: [Message]) -> List<Text> {
  List.filled_by(4, reader => {
    certificates_for(reader, messages).map(certificate => outline(certificate.checkpoint)).join(" ")
  })
}

test "an honest publisher adds an entry in each round, and repeats its best certificate" {
  var scene = Scene(:honest)
  for round in 1..=6 {
    messages = scene.play(1)
    expect asked(messages) == List.filled(7, "{"123456"[..round]}")
    expect shown(messages) == List.filled(4, "{"123456"[..round - 1]}")
  }

  messages = scene.play(1)
  expect asked(messages) == List.filled(7, "") and shown(messages) == List.filled(4, "123456")
}

test "only the witnesses that haven't answered are asked again" {
  var scene = Scene(:honest)
  _ = scene.play(5)
  [_, :request(witness, checkpoint), ..] = scene.publisher.start_round() else panic("no requests")
  :endorsed(endorsement) = scene.nodes.offer(witness, checkpoint) else panic("it was refused")
  expect scene.publisher.receive(endorsement, checkpoint).is_empty()
  expect asked(scene.play(1)) == ["123456", "", "123456", "123456", "123456", "123456", "123456"]
}

test "an entry is rewritten or removed two rounds after it's published" {
  (conduct, altered) = each((Conduct.rewrite, "12x45"), (Conduct.remove, "1245"))
  var scene = Scene(conduct)
  expect asked(scene.play(4)) == List.filled(7, "1234")

  messages = scene.play(1)
  expect asked(messages) == List.filled(7, "{altered}")
  expect shown(messages) == List.filled(4, "{altered}")
}

test "a split begins at once, and deceives every second reader and each witness it can spare" {
  var scene = Scene(:split)
  expect asked(scene.play(2)) == List.filled(7, "12")
  expect asked(scene.play(1)) == ["12x", "12x", "123", "123", "123", "123 12x", "123 12x"]
  expect shown(scene.play(1)) == ["123", "12x4", "123", "12x4"]
}

test "a bluff has repeated, borrowed and made-up endorsements" {
  var scene = Scene(:split)
  [bluff] = certificates_for(1, scene.play(8)) else panic("there's no bluff")
  records = scene.nodes.signatures.records
  var real = List<Int>(), borrowed = Set<Int>(), made_up = Set<Int>()
  for endorsement in bluff.endorsements {
    record = records[endorsement.serial]
    if record.witness != endorsement.witness {
      made_up.add(endorsement.witness)
    } else if record.checkpoint.is_same_as(bluff.checkpoint) {
      real.push(endorsement.witness)
    } else {
      borrowed.add(endorsement.witness)
    }
  }

  // Each trick is enough by itself to fool a reader who doesn't check for it.
  expect Set.of(real) == Set.of([0, 1, 5, 6]) and real.count(witness => witness == 1) >= 3
  expect borrowed == Set.of([2, 3, 4])
  expect made_up.has_all(Set.of([2, 3, 4]))
  expect scene.nodes.show(1, bluff).verdict is :too_few(4)
}

// Has these witnesses answer the round's requests, and returns what the publisher announces.
fn Scene.answer(edit self, requests: [Message], witnesses: [Size]) -> List<Message> {
  var announcements = List<Message>()
  for message in requests {
    if message is :request(witness, checkpoint) and witnesses.has(witness) {
      :endorsed(endorsement) = @nodes.offer(witness, checkpoint) else panic("it was refused")
      announcements.append(@publisher.receive(endorsement, checkpoint))
    }
  }

  announcements
}

test "a late reply doesn't put an older certificate in place of the best" {
  var scene = Scene(:honest)
  first = scene.publisher.start_round()
  second = scene.publisher.start_round()
  expect scene.answer(first, [0, 1, 2, 3]).is_empty()
  expect shown(scene.answer(second, [0, 1, 2, 3, 4])) == List.filled(4, "12")
  expect scene.answer(first, [5]).is_empty()
  expect shown(scene.publisher.start_round()) == List.filled(4, "12")
}

test "a deceived reader is still shown what came before the target" {
  var scene = Scene(:split)
  expect shown(scene.play(3)) == ["12", "12 12x", "12", "12 12x"]
}

test "the publisher stops bluffing once it has enough real endorsements" {
  scenario = Scenario { ..calm(), conduct: :split, corrupt: 3, readers: 4 }
  var scene = Scene { publisher: Publisher(scenario), nodes: Nodes(scenario.policy, 3, 4) }
  expect shown(scene.play(7)) == ["123456", "12x456", "123456", "12x456"]
}
