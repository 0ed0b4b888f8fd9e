// Ways to run the solver that several modules' tests share.
import ./foam { Foam }
import ./laws
import ./layout { Layout }
import ./outcome { Outcome }
import ./scene { Scene }
import ./settle { default_attempts, settle }
import ./start

pub fn guess(scene: Scene) -> Foam {
  start.first_guess(scene, 0) else panic("there's no first guess")
}

// The closest foam that was found, whether or not it settled.
pub fn outcome_of(scene: Scene, attempts: Int = default_attempts) -> Outcome {
  settle(scene, attempts) else panic("there's no first guess")
}

// A foam that has to settle, and look like soap. One attempt is the default here, so that a later
// one can't hide a first that went wrong.
pub fn settled(scene: Scene, attempts: Int = 1) -> Layout {
  outcome = outcome_of(scene, attempts)
  laws.expect_settled_soap(scene, outcome)
  outcome.layout
}
