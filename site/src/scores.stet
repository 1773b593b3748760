// What a lunch earns, and the best that the player has done at each.
import json { Json }
import ./game { Game, ticks_per_second }
import ./lunches { Lunch }

pub data Score { ticks: u32, bumps: u32 }
pub Score is Json

pub fn Score.of(game: Game) -> Score { Score { ticks: u32(game.clock), bumps: u32(game.bumps) } }

// Each goal that's met is a star.
pub type Goal = served | quick | careful

pub fn Score.meets(self, goal: Goal, lunch: Lunch) -> Bool {
  match goal {
    :served => true
    :quick => @ticks < lunch.par_seconds * ticks_per_second
    :careful => @bumps == 0
  }
}

// The best time and the fewest bumps are kept separately, so they may be from different tries.
pub data Scores { best: Map<Text, Score> = Map() }
pub Scores is Json

pub fn Scores.record(edit self, title: Str, score: Score) {
  claim @best.get(title) is some(kept) and is_as_good(kept, score)
  claim every name, before in old @best {
    @best.get(name) is some(kept) and is_as_good(kept, before)
  }

  // Nothing is made up, and no other lunch's score changes.
  claim @best.get(title) is some(kept) and is_earned(kept, score, (old @best).get(title) else score)
  claim every name, kept in @best { name == title or (old @best).get(name) == kept }

  previous = @best.get(title) else score
  @best[title] = Score {
    ticks: min(previous.ticks, score.ticks),
    bumps: min(previous.bumps, score.bumps),
  }
}

spec fn is_as_good(a: Score, b: Score) -> Bool { a.ticks <= b.ticks and a.bumps <= b.bumps }

spec fn is_earned(kept: Score, a: Score, b: Score) -> Bool {
  (kept.ticks == a.ticks or kept.ticks == b.ticks)
    and (kept.bumps == a.bumps or kept.bumps == b.bumps)
}

pub fn Scores.stars(self, lunch: Lunch) -> Int {
  best = @best.get(lunch.title) else return 0
  Goal.all.count(goal => best.meets(goal, lunch))
}
