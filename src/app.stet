// The state of a whole game. This module knows nothing about the screen.
import random { Rng }
import ./deal { deal }
import ./inquiry { Inquiry }
import ./levels { Level, levels }

pub type CaseNumber = Int where 1 <= it <= levels.size

pub type App { rng: Rng, pub readonly case_number: CaseNumber, pub readonly inquiry: Inquiry }

pub fn App.new(seed: Int, case_number: CaseNumber) -> App {
  var rng = random.new(seed)
  inquiry = Inquiry.new(deal(levels[case_number - 1], edit rng))
  App { rng, case_number, inquiry }
}

pub fn App.level(self) -> read Level { levels[@case_number - 1] }
