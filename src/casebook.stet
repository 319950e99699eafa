// The scores and locks of the seven cases. In the code, a "casebook" is just those, and a "book" is
// the file that keeps a whole game.
import bytes { Bytes }
import ./levels { levels }

pub type CaseNumber = Int where 1 <= it <= levels.size, "has to be from 1 to 7"

pub const max_stars = 3

pub type Stars = Int where 0 <= it <= max_stars

// Every win earns a star at least.
pub data Score { best: Stars = 0, wins: Size = 0, losses: Size = 0 } where (best > 0) == (wins > 0)

pub type Casebook {
  // The case that the book began at. It's unlocked without a win, as are those before it.
  first_case: CaseNumber,
  // Case 1 comes first.
  pub readonly scores: List<Score>,
}
  claim @scores.size == levels.size

  // A case's best stars never fall, and no verdict is ever struck out.
  claim every method { keeps_scores(old self, self) }

pub Casebook is Bytes

pub spec fn keeps_scores(was: Casebook, now: Casebook) -> Bool {
  every at in 0..levels.size {
    now.scores[at].best >= was.scores[at].best
      and now.scores[at].wins >= was.scores[at].wins
      and now.scores[at].losses >= was.scores[at].losses
  }
}

// The scores differ by just one win of this case, which was worth these stars.
pub spec fn adds_win(was: Casebook, now: Casebook, number: CaseNumber, stars: Int) -> Bool {
  before = was.scores[number - 1]
  after = now.scores[number - 1]
  now.scores == was.scores.with_item_at(number - 1, after)
    and after.best == max(before.best, stars)
    and after.wins == before.wins + 1
    and after.losses == before.losses
}

// The scores differ by just one loss of this case.
pub spec fn adds_loss(was: Casebook, now: Casebook, number: CaseNumber) -> Bool {
  before = was.scores[number - 1]
  after = now.scores[number - 1]
  now.scores == was.scores.with_item_at(number - 1, after)
    and after.best == before.best
    and after.wins == before.wins
    and after.losses == before.losses + 1
}

pub fn Casebook.new(first_case: CaseNumber) -> Casebook {
  claim every number: CaseNumber { result.is_unlocked(number) == (number <= first_case) }

  Casebook { first_case, scores: List.filled(levels.size, Score {}) }
}

pub fn Casebook.score(self, number: CaseNumber) -> Score { @scores[number - 1] }

pub fn Casebook.is_unlocked(self, number: CaseNumber) -> Bool {
  number <= @first_case or @score(number - 1).wins > 0
}

pub fn Casebook.total_stars(self) -> Int {
  claim result == @scores.sum(score => score.best) and 0 <= result <= 21

  @scores.sum(score => score.best)
}

pub fn Casebook.record_win(edit self, number: CaseNumber, stars: Stars) {
  require stars > 0
  claim adds_win(old self, self, number, stars)
  claim every other: CaseNumber {
    @is_unlocked(other) == ((old self).is_unlocked(other) or other == number + 1)
  }

  edit score = @scores[number - 1]
  score = Score { ..score, best: max(score.best, stars), wins: score.wins + 1 }
}

pub fn Casebook.record_loss(edit self, number: CaseNumber) {
  claim adds_loss(old self, self, number)
  claim every other: CaseNumber { @is_unlocked(other) == (old self).is_unlocked(other) }

  @scores[number - 1].losses += 1
}
