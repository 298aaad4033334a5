// A generated debate, for tests that compare the real main with the model.
import exec { Script }
import json
import random
import server/scenarios { write_file }
import ./chamber { Rules }
import ./events { Event }
import ./machine { with_desk }
import ./model { Model, debated_bill, invent_rules }

with scenarios

pub data Debate { rng: random.Rng, rules: Rules, model: Model = Model(), step: Int = 0 }

// Sets up a machine with the model's bill, some generated rules and this checker. If that's a
// broken one, all the verdicts are the clerks'.
pub fn with_debate(seed: u32, checker: Script, scene: fn(edit Debate)) {
  var rng = random.new(seed)
  rules = invent_rules(edit rng)
  with_desk(debated_bill, json.encode(rules), () => {
    Exec.register("checker", checker)
    var debate = Debate { rng, rules }
    scene(edit debate)
  })
}

// The next run reads them.
pub fn Debate.change_rules(edit self) {
  @rules = invent_rules(edit @rng)
  write_file("rules.json", json.encode(@rules))
}

pub fn Debate.invent_event(edit self) -> Event {
  event = @model.invent_event(edit @rng, @step)
  @step += 1
  event
}

pub fn Debate.invent_filing(edit self) -> Event {
  event = @model.invent_filing(edit @rng, @step)
  @step += 1
  event
}

// Tells the model. Returns its notices, or none if the event should be a bad line.
pub fn Debate.apply(edit self, event: Event) -> List<Text>? { @model.apply(event, @rules) }
