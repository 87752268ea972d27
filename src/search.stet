// Searches the sets of choices in use for the extreme equilibria, which are those that aren't a
// blend of others.
//
// Most sets of choices can't be in use, so the search doesn't try them all. In an extreme
// equilibrium, each mixture is a corner of the region that the other player's payoffs make. So it
// visits the corners for one player, the *leader*, and at each of them looks for the mixtures of
// the *follower's* best replies that would keep the leader there.
import big { Integer }
import ./dominance { Reduction }
import ./fraction { Fraction }
import ./game { Game, payoffs_of }
import ./lines { Line, lines_of }
import ./mixture { Mixture, in_proportion }
import ./payoffs { Payoffs }
import ./tableau { Corner, Corners, Tableau, paired_weights }
import ./whole { Whole }

// One player's part of the game, once the outclassed choices are gone.
type Side {
  size: Size,  // This counts the removed choices too.
  kept: List<Int>,
  lines: List<Line>,  // These are the kept choices' payoffs.
}

// A search that can be put aside after any step.
pub type Search {
  leader: Side,
  follower: Side,
  is_row_leading: Bool,
  is_constant_sum: Bool,
  corners: Corners,  // These are the leader's. They wait while there are answers to look for.
  answers: Answers? = none,
}

// The search, at one of the leader's corners, for the extreme mixtures of its tight lines to which
// each of the leader's choices in use is a best reply. No line is ever above its limit, so theirs
// are all tight just where their sum is. That sum is the goal, and its limit is the target.
type Answers { corner: Corner, goal: List<Whole>, target: Fraction, stage: Stage }

type Stage =
  // Most sets of choices fail even without the leader's other lines, which is quicker to find out.
  | trial(Tableau)
  | climb(Tableau)
  | walk(Corners)
  | over

pub fn Search.new(game: Game, reduction: Reduction) -> Search {
  rows = positions(reduction.kept_rows, is_kept => is_kept)
  columns = positions(reduction.kept_columns, is_kept => is_kept)
  var leader = Side(payoffs_of(game, :row), rows, columns)
  var follower = Side(payoffs_of(game, :column), columns, rows)

  // The player with fewer choices tends to have far fewer corners.
  is_row_leading = rows.size <= columns.size
  if not is_row_leading { swap(edit leader, edit follower) }

  corners = Tableau.without_goal(follower.lines).best_corners()
  is_constant_sum = has_constant_sum(game, rows, columns)
  Search { leader, follower, is_row_leading, is_constant_sum, corners }
}

// Whether the two payoffs add up to the same total wherever these rows and columns meet.
fn has_constant_sum(game: Game, rows: [Int], columns: [Int]) -> Bool {
  total = scaled_total(game, rows[0], columns[0])
  rows.all(row => columns.all(column => scaled_total(game, row, column) == total))
}

// Returns the sum of a cell's two payoffs, times both players' scales.
fn scaled_total(game: Game, row: Int, column: Int) -> Integer {
  first = payoffs_of(game, :row)
  second = payoffs_of(game, :column)
  first.amounts[row][column].mul(second.scale).add(second.amounts[column][row].mul(first.scale))
}

pub fn Search.is_finished(self) -> Bool { @answers is none and @corners.is_finished() }

// Does a few passes' work over one Tableau, with at most one pivot. Each extreme equilibrium is
// returned by just one step, as the row player's and the column player's mixture.
pub fn Search.step(edit self) -> (Mixture, Mixture)? {
  require not @is_finished()

  edit answers = @answers else {
    @answers = Answers.at(try @corners.step(), @leader)
    return none
  }

  if answers.stage is :over {
    @answers = none
    return none
  }

  answer = try answers.step(@leader)
  replies = pick(@follower.kept, answers.corner.tight_lines)
  @row_first(
    mixture_of(@leader.size, @leader.kept, answers.corner.weights),
    mixture_of(@follower.size, replies, answer.weights),
  )
}

// Returns one of the equilibria that the steps will reach, without taking any.
pub fn Search.any_equilibrium(self) -> (Mixture, Mixture) {
  (leading, following) = if @is_constant_sum {
    // What one player gains the other loses, so their safest mixtures are in equilibrium. The
    // simplex method finds those directly, where a path may wander for exponentially long.
    var tableau = Tableau.for_minimax(@leader.lines)
    while tableau.climb_most() {}
    tableau.minimax_weights(@leader.lines)
  } else {
    paired_weights(@leader.lines, @follower.lines)
  }

  @row_first(
    mixture_of(@leader.size, @leader.kept, leading),
    mixture_of(@follower.size, @follower.kept, following),
  )
}

fn Search.row_first(self, take leading: Mixture, take following: Mixture) -> (Mixture, Mixture) {
  if @is_row_leading { (leading, following) } else { (following, leading) }
}

// Returns none at the corner where no choice is in use, which isn't a mixture.
fn Answers.at(take corner: Corner, leader: Side) -> Answers? {
  in_use = positions(corner.weights, weight => not weight.is_zero())
  if in_use.is_empty() { return none }

  lines = in_use.map(choice => leader.lines[choice].pick(corner.tight_lines))
  var goal = List.filled(corner.tight_lines.size, Whole.small(0)), limit = Whole.small(0)
  for line in lines {
    for at, amount in line.amounts { goal[at] = goal[at].add(amount) }
    limit = limit.add(line.limit)
  }

  target = Fraction.of_big(limit.to_integer(), Integer.from_int(1))
  trial = Tableau(lines, goal)
  Answers { corner, goal, target, stage: :trial(trial) }
}

fn Answers.step(edit self, leader: Side) -> Corner? {
  match edit @stage {
    :trial(tableau) => {
      if tableau.climb() { return none }
      @stage = if tableau.goal_value() == @target {
        :climb(Tableau(leader.lines.map(line => line.pick(@corner.tight_lines)), @goal))
      } else {
        :over
      }
    }
    :climb(tableau) => {
      if tableau.climb() { return none }
      @stage = if tableau.goal_value() == @target { :walk(tableau.best_corners()) } else { :over }
    }
    :walk(corners) => {
      if not corners.is_finished() { return corners.step() }
      @stage = :over
    }
    :over => {}
  }

  none
}

fn Side.new(payoffs: Payoffs, kept: [Int], opposing_kept: [Int]) -> Side {
  amounts = kept.map(choice => pick(payoffs.amounts[choice], opposing_kept))
  Side { size: payoffs.size(), kept, lines: lines_of(amounts, payoffs.scale) }
}

// Returns the mixture of `size` choices in which these have these weights, and the rest have none.
fn mixture_of(size: Size, choices: [Int], weights: [Whole]) -> Mixture {
  var amounts = List.filled(size, Integer.from_int(0))
  for at, choice in choices { amounts[choice] = weights[at].to_integer() }
  in_proportion(amounts)
}

fn pick<T: Copy>(items: [T], wanted: [Int]) -> List<T> { wanted.map(at => items[at]) }

fn positions<T>(items: [T], is_wanted: fn(T) -> Bool) -> List<Int> {
  var found = List<Int>()
  for at, item in items {
    if is_wanted(item) { found.push(at) }
  }

  found
}
