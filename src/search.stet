// Searches the sets of choices in use for the extreme equilibria, which are those that aren't a
// blend of others.
//
// Most sets of choices can't be in use, so the search doesn't try them all. In an extreme
// equilibrium, each mixture is a corner of the region that the other player's payoffs make. So it
// visits the corners for one player, the *leader*, and at each of them looks for the mixtures of
// the *follower's* best replies that would keep the leader there.
import big { Integer }
import ./fraction { Fraction }
import ./lists { pick, positions }
import ./mixture { Mixture }
import ./reduced { ReducedGame, Side }
import ./tableau { Corner, Corners, Tableau }
import ./whole { Whole }

// A search that can be put aside after any step. Each step is given the same game as `new` was.
pub type Search {
  corners: Corners,  // These are the leader's. They wait while the follower's search goes on.
  follower_search: FollowerSearch? = none,
}

// The search, at one of the leader's corners, for the extreme mixtures of its tight lines to which
// each of the leader's choices in use is a best reply. No line is ever above its limit, so theirs
// are all tight just where their sum is. That sum is the goal, and its limit is the target.
type FollowerSearch { corner: Corner, goal: List<Whole>, target: Fraction, stage: Stage }

type Stage =
  // Most sets of choices fail even without the leader's other lines, which is quicker to find out.
  | trial(Tableau)
  | climb(Tableau)
  | walk(Corners)
  | over

pub fn Search.new(reduced: ReducedGame) -> Search {
  Search { corners: Tableau.without_goal(reduced.follower.lines).best_corners() }
}

pub fn Search.is_finished(self) -> Bool { @follower_search is none and @corners.is_finished() }

// Does a few passes' work over one Tableau, with at most one pivot. Each extreme equilibrium is
// returned by just one step, as the row player's and the column player's mixture.
pub fn Search.step(edit self, reduced: ReducedGame) -> (Mixture, Mixture)? {
  require not @is_finished()

  edit follower_search = @follower_search else {
    @follower_search = FollowerSearch.at(try @corners.step(), reduced.leader)
    return none
  }

  if follower_search.stage is :over {
    @follower_search = none
    return none
  }

  following = try follower_search.step(reduced.leader)
  replies = pick(reduced.follower.kept, follower_search.corner.tight_lines)
  reduced.row_first(
    reduced.leader.mixture_of(reduced.leader.kept, follower_search.corner.weights),
    reduced.follower.mixture_of(replies, following.weights),
  )
}

// Returns none at the corner where no choice is in use, which isn't a mixture.
fn FollowerSearch.at(take corner: Corner, leader: Side) -> FollowerSearch? {
  in_use = positions(corner.weights, weight => not weight.is_zero())
  if in_use.is_empty() { return none }

  lines = in_use.map(choice => leader.lines[choice].pick(corner.tight_lines))
  var goal = List.filled(corner.tight_lines.size, Whole.small(0)), limit = Whole.small(0)
  for line in lines {
    for at, amount in line.amounts { goal[at] = goal[at].add(amount) }
    limit = limit.add(line.limit)
  }

  target = Fraction.of_big(limit.to_integer(), Integer.from_int(1))
  trial = Tableau(lines, goal)
  FollowerSearch { corner, goal, target, stage: :trial(trial) }
}

fn FollowerSearch.step(edit self, leader: Side) -> Corner? {
  match edit @stage {
    :trial(tableau) => {
      if tableau.climb() { return none }
      @stage = if tableau.goal_value() == @target {
        :climb(Tableau(leader.lines.map(line => line.pick(@corner.tight_lines)), @goal))
      } else {
        :over
      }
    }
    :climb(tableau) => {
      if tableau.climb() { return none }
      @stage = if tableau.goal_value() == @target { :walk(tableau.best_corners()) } else { :over }
    }
    :walk(corners) => {
      if not corners.is_finished() { return corners.step() }
      @stage = :over
    }
    :over => {}
  }

  none
}
