// A simulated user for drawn sessions, who may slip, skip, volunteer an answer or drop one.
import random
import ./conversations { says_keyed }
import ./machine { Machine }
import ./samples { parsed }
import ./session { Session }

// A user, who remembers what they've typed.
pub data User {
  device: Machine,
  skipped: List<Text> = [],
  has_skipped_keyed: Bool = false,
  volunteered: List<Text> = [],
  // The numbers of the answers that were mistyped.
  slips: List<Int> = [],
}

pub type Action = answer | slip | skip | volunteer | drop

pub fn draw_action(edit rng: random.Rng) -> Action {
  Action.all[rng.weighted([3.0, 1.0, 1.0, 0.5, 1.0]) else panic("they're positive")]
}

pub fn User.act(edit self, edit session: Session, action: Action, edit rng: random.Rng) {
  evidence = session.evidence
  question = session.question?.calculation
  if action is :drop or question is none {
    entry = rng.choice(evidence.entries) else return
    _ = session.reply("drop {entry.number}")
    return
  }

  calculation = question else return
  match action {
    :answer | :drop => _ = session.reply(@device.answer(calculation).text())
    :slip => {
      other = rng.choice(evidence.survivors) else panic("there's a question")
      @slips.push(evidence.next_number)
      _ = session.reply(other.top.answer(calculation).text())
    }
    :skip => {
      @skipped.push(calculation.text)
      if says_keyed(session) { @has_skipped_keyed = true }
      _ = session.reply("skip")
    }
    :volunteer => {
      text = ["0.1*3 - 0.3", "2^-70 + 1/7", "1e-30*1e-9"][rng.below(3)]
      @volunteered.push(text)
      _ = session.reply("{text} = {@device.answer(parsed(text))}")
    }
  }
}
