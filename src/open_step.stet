// Keeps a joined mark from spoiling what its own step is meant to show.
import ./mistake { Mistake }
import ./sketch { Sketch }
import ./verb { Verb }

// A slide's latest step, which more marks can still join. It reveals the sketch's entries from
// `first_new` on, and `singled_out` has those that it names with `only:`.
pub type OpenStep { pub readonly first_new: Size, pub readonly singled_out: List<Size> = [] }

pub fn OpenStep.new(first_new: Size) -> OpenStep { OpenStep { first_new } }

// Takes in a mark whose verb names the entry `named`, or else refuses it.
pub fn OpenStep.admit(edit self, sketch: Sketch, line: Int, verb: Verb, named: Size) {
  claim if succeeds {
    every kept in old @singled_out { sketch.loss_for(kept, verb, named) is :nothing }
  }

  if @undoes_only(sketch, verb, named) { fail Mistake { line, problem: :undone_only } }
  if @hides_new_phrase(sketch, verb, named) { fail Mistake { line, problem: :never_seen } }
  if verb is :only { @singled_out.push_unique(named) }
}

fn OpenStep.undoes_only(self, sketch: Sketch, verb: Verb, named: Size) -> Bool {
  @singled_out.any(kept => sketch.loss_for(kept, verb, named) is not :nothing)
}

fn OpenStep.hides_new_phrase(self, sketch: Sketch, verb: Verb, named: Size) -> Bool {
  claim result == any number in @first_new..sketch.entries.size {
    sketch.loss_for(number, verb, named) is :hidden
  }

  if not verb.can_hide() { return false }  // This spares a look at every phrase of a long step.
  for number in @first_new..sketch.entries.size {
    if sketch.loss_for(number, verb, named) is :hidden { return true }
  }

  false
}
