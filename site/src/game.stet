// One lunch, from the first push to the last dumpling. It moves in fixed ticks, so the same pushes
// always play out the same way.
import vectors { vec2 }
import ./cart { Cart, angle_of }
import ./diners { Diner, seats_for }
import ./floor { Point, Table, Vector, distance_squared, door, is_open }
import ./line { Line, are_wound_alike, is_one_step_on }
import ./lunches { Lunch }
import ./queue { Queue }
import ./tea { TeaRound }
import ./tightening { follow, pull_straight_if_stuck, tighten_after_fold, tighten_with_no_fold }
import ./trail { Trail }
import ./windings { Removal, Winding, accounts_for, without }

pub const ticks_per_second = 60
pub const closing_time: Int = 10 * 60 * ticks_per_second

const room_per_customer = 600
const most_customers = 99

// The line stretches by this much at most, and then it holds the cart back.
const spare_length = 20_000

// A touch that's slower than this isn't a bump, and one scrape isn't counted over and over.
const bump_speed = 900.0
const bump_ticks = 45

// A table can be folded when the cart's center is this close to its own.
pub const reach = 1500

// What a fold took off is shown for this long.
pub const fold_seconds = 2.4

const serving_ticks = 6
const full_braking_speed = 1000.0

const street: List<Vector> = [vec2(0.0, -400.0), vec2(280.0, -680.0), vec2(1000.0, -680.0)]

pub type Phase = waiting | unwinding | serving | served | closed

pub fn Phase.is_won(self) -> Bool { self is :serving | :served }

// The moment when a winding met its opposite, and where the cart was.
pub data Undoing { winding: Winding, clock: Int, ticks: Int, place: Vector }

// A table that was folded away, just after the tick that these times are for.
pub data Fold { table: Table, clock: Int, ticks: Int, removal: Removal }

pub type Game {
  pub readonly line: Line,
  pub readonly queue: Queue,
  pub readonly diners: List<Diner> = [],
  pub readonly cart: Cart,
  pub readonly tea: TeaRound,
  pub readonly phase: Phase = :waiting,
  // The room's own time, and the part of it that the player has spent unwinding.
  pub readonly ticks: Int = 0,
  pub readonly clock: Int = 0,
  pub readonly bumps: Int = 0,
  pub readonly undoings: List<Undoing> = [],
  pub readonly folds: List<Fold> = [],
  pub readonly folds_left: Size,
  shaken_until: Int = 0,
  // How long the cart has been at rest with nothing in the line's way.
  resting_ticks: Int = 0,
  longest_line: Int,
}
  // Customers are served in the order of their tickets.
  claim @diners.size == @queue.served and every i in 0..@diners.size { @diners[i].ticket == i + 1 }
  // Nobody is served until the line runs straight.
  claim if @queue.served != 0 { @phase.is_won() }
  claim if @phase.is_won() { @line.is_straight() }
  // So the door can see the cart whenever anyone is served.
  claim if @phase.is_won() { is_open(@line.tables, door, @line.end()) }
  // After the first push, a straight line is never kept waiting or turned away at closing time.
  claim if @line.is_straight() { @phase is :waiting | :serving | :served }
  // A cart that rests with nothing in the line's way is served within ten seconds.
  claim 0 <= @resting_ticks and (@phase.is_won() or @resting_ticks < 600)
  // Serving doesn't end while anyone is left in line.
  claim if @phase == :served { @queue.waiting.is_empty() }
  // A lunch closes after ten minutes on the clock, and no sooner.
  claim 0 <= @clock <= 36_000 and (@phase == :waiting) == (@clock == 0)
  claim if not @phase.is_won() { (@phase == :closed) == (@clock == 36_000) }
  // The line ends at the cart, to the nearest millimeter.
  claim @line.end() == Point.nearest(@cart.position)

pub fn Game.new(lunch: Lunch) -> Game {
  claim result.phase == :waiting and result.undoings.is_empty()
  claim result.line.tables == lunch.room.tables
  claim result.folds.is_empty() and result.folds_left == lunch.folds_allowed

  line = lunch.room.tangle(lunch.tangle)
  Game {
    line,
    queue: Queue(min(line.length() / room_per_customer, most_customers), line.length()),
    cart: Cart(line.end().vector(), angle_of(way_out(line))),
    tea: TeaRound(lunch.room.tea_route, lunch.drinkers),
    folds_left: lunch.folds_allowed,
    longest_line: line.length() + spare_length,
  }
}

pub fn in_seconds(ticks: Int) -> F64 { F64(ticks) / F64(ticks_per_second) }

pub fn Game.is_shaken(self) -> Bool { @ticks < @shaken_until }

// The winding that came undone in the last second, and how much of that second has gone. Effects go
// by this, so that they slow down and scrub with the replay.
pub fn Game.fresh_undoing(self) -> (Undoing, F64)? {
  latest = try @undoings.last()
  age = in_seconds(@ticks - latest.ticks)
  if age < 1.0 { (latest, age) } else { none }
}

// The same for the latest fold, which has more to show.
pub fn Game.fresh_fold(self) -> (Fold, F64)? {
  latest = try @folds.last()
  age = in_seconds(@ticks - latest.ticks)
  if age < fold_seconds { (latest, age) } else { none }
}

pub fn Game.is_stretched(self) -> Bool { @line.length() >= @longest_line }

// Where the customers stand: back from the cart, out of the door and along the street.
pub fn Game.queue_trail(self) -> Trail {
  Trail(@line.points.reversed().map(point => point.vector()) + street)
}

// Whether a tick with this push would be on the player's clock.
pub fn Game.is_timing(self, push: Vector) -> Bool {
  @phase == :unwinding or (@phase == :waiting and push.length() > 0.0)
}

// The table that a fold would take now, if there can be one.
pub fn Game.table_to_fold(self) -> Table? {
  if @phase != :unwinding or @folds_left == 0 { return none }
  @line.tables.first_where(table => distance_squared(table.center, @line.end()) <= reach * reach)
}

// Folds the table that's in reach. That comes between two ticks, and takes no time.
pub fn Game.fold(edit self) {
  spec can_fold = old @phase == :unwinding
    and old @folds_left > 0
    and any table in old @line.tables { is_in_reach(table, old @line.end()) }
  claim if can_fold { is_one_fold_on(self, old self) } else { identical(self, old self) }

  table = @table_to_fold() else return
  removal = @line.fold_away(table.cloth)
  @folds.push(Fold { table, clock: @clock, ticks: @ticks, removal })
  @folds_left -= 1
}

spec fn is_in_reach(table: Table, cart: Point) -> Bool {
  (across, down) = (table.center.x - cart.x, table.center.y - cart.y)
  across * across + down * down <= 1500 * 1500
}

// Whether one table that was in reach has gone with its windings, and nothing else has moved.
spec fn is_one_fold_on(later: Game, earlier: Game) -> Bool {
  fold = later.folds.last() else return false
  (cloth, list) = (fold.table.cloth, earlier.line.windings.list)
  earlier.line.tables.has(fold.table)
    and is_in_reach(fold.table, earlier.line.end())
    and later.line.tables == earlier.line.tables.filter(table => table.cloth != cloth)
    and later.line.points == earlier.line.points
    and later.line.windings.list == without(list, cloth)
    and fold.removal.before == list
    and accounts_for(fold.removal, cloth, later.line.windings.list)
    and (fold.clock, fold.ticks) == (earlier.clock, earlier.ticks)
    and later.folds == earlier.folds + [fold]
    and later.folds_left == earlier.folds_left - 1
    and identical(
      Game { ..later, line: earlier.line, folds: earlier.folds, folds_left: earlier.folds_left },
      earlier,
    )
}

// An empty list isn't enough, since the cart may be behind a table that the line still bends round.
pub fn Game.can_serve_now(self) -> Bool {
  @phase == :unwinding and not @folds.is_empty() and @line.is_free()
}

// Skips the shuffle after a fold. Like a fold, that comes between two ticks, and takes no time.
pub fn Game.serve_now(edit self) {
  spec can_serve = old @phase == :unwinding
    and old @folds.size > 0
    and old @line.windings.list.size == 0
    and is_open(old @line.tables, door, old @line.end())
  claim if can_serve { @phase == :serving } else { identical(self, old self) }

  // The button is there just when a press would do something.
  claim old @can_serve_now() == (@phase != old @phase)

  // Nobody gets out of a winding this way, and the time, the bumps, the cart and the customers'
  // places in line are all as they were.
  claim are_wound_alike(@line, old @line)
  claim identical(Game { ..self, line: old @line, phase: old @phase }, old self)

  if not @can_serve_now() { return }
  @line.pull_straight()
  @phase = :serving
}

pub fn Game.tick(edit self, push: Vector) {
  claim @ticks == old @ticks + 1

  // Nobody is lost, and once serving has begun, someone is served every tenth of a second.
  claim @queue.served + @queue.waiting.size == old (@queue.served + @queue.waiting.size)
  spec can_serve = old @phase == :serving and not old @queue.waiting.is_empty()
  claim @queue.served == old @queue.served + if can_serve and @ticks % 6 == 0 { 1 } else { 0 }

  // Serving starts on the tick when the line runs straight, even if that's the first push's tick.
  spec is_timed = old @phase == :unwinding or (old @phase == :waiting and push.length() > 0.0)
  claim if is_timed {
    (@phase == :serving) == @line.is_straight() and @phase != :waiting
  }

  claim @clock == old @clock + if is_timed { 1 } else { 0 }

  // No tick of rest is left out of the ten seconds, and no other tick is counted.
  claim if is_timed {
    @resting_ticks == if rests_in_sight(@line, old @line) { old @resting_ticks + 1 } else { 0 }
  }

  // A win is never taken back, and the line stands still before the first push and after closing.
  claim if old @phase is :serving | :served { @phase is :serving | :served }
  claim if not is_timed and old @phase is :waiting | :closed {
    @phase == old @phase and identical(@line, old @line)
  }

  // Only the cart's own step changes the windings, so waiting never undoes one.
  claim is_one_step_on(@line, old @line)
  claim if @line.end() == old @line.end() { @line.windings == old @line.windings }

  // A tick folds nothing, and gives no fold back.
  claim @folds == old @folds and @folds_left == old @folds_left

  // The list of undoings gains what this tick took off the line, with the time, and nothing else.
  claim notes_what_came_undone(self, old self)

  @ticks += 1
  seats = seats_for(@diners.size, @line.tables, @cart.position)
  for i, edit diner in @diners { diner.walk(seats[i], @line.tables) }
  if @phase.is_won() { @coast() }
  if @is_timing(push) { @unwind(push) } else if @phase == :serving { @serve() }
}

spec fn rests_in_sight(later: Line, earlier: Line) -> Bool {
  later.end() == earlier.end()
    and later.windings.list.size == 0
    and is_open(later.tables, door, later.end())
}

spec fn notes_what_came_undone(later: Game, earlier: Game) -> Bool {
  undone = later.line.windings.undone_since(earlier.line.windings)
  known = earlier.undoings.size
  later.undoings.size == known + undone.size
    and identical(later.undoings[..known], earlier.undoings[..])
    and every i, winding in undone {
      identical(later.undoings[known + i], Undoing {
        winding,
        clock: later.clock,
        ticks: later.ticks,
        place: later.cart.position,
      })
    }
}

fn Game.unwind(edit self, push: Vector) {
  require @phase is :waiting | :unwinding
  claim notes_what_came_undone(self, old self)

  var rolled = copy @cart
  hit = @drive(edit rolled, push)
  @count_bump(hit)

  @clock += 1
  before = copy @line
  if follow(edit @line, Point.nearest(rolled.position)) { @cart = rolled }
  for winding in @line.windings.undone_since(before.windings) {
    @undoings.push(Undoing { winding, clock: @clock, ticks: @ticks, place: @cart.position })
  }

  if @folds.is_empty() { tighten_with_no_fold(edit @line) } else { tighten_after_fold(edit @line) }
  pull_straight_if_stuck(edit @line, before, edit @resting_ticks)
  @queue.shuffle(@line.length())
  @phase = phase_after_push(@line, @clock)
}

fn Game.count_bump(edit self, hit_speed: F64) {
  if hit_speed > bump_speed and not @is_shaken() {
    @bumps += 1
    @shaken_until = @ticks + bump_ticks
  }
}

fn phase_after_push(line: Line, clock: Int) -> Phase {
  if line.is_straight() { :serving } else if clock >= closing_time { :closed } else { :unwinding }
}

// Returns the speed of the hardest hit. The tables come last, so that the tea line can't shove the
// cart into one.
fn Game.drive(self, edit rolled: Cart, push: Vector) -> F64 {
  from = rolled.position
  rolled.roll(push, in_seconds(1))
  if @is_stretched() { rolled.hold_back(from, way_out(@line)) }

  seconds = in_seconds(@ticks)
  var hit = rolled.bounce_off(@tea.cart_at(seconds).position, tea.cart_radius)
  for drinker in @tea.drinkers_at(seconds) {
    hit = max(hit, rolled.bounce_off(drinker.position, tea.drinker_radius))
  }

  max(hit, rolled.bounce_off_room(@line.tables))
}

// The direction in which the cart would make the line longer.
fn way_out(line: Line) -> Vector {
  (line.end().vector() - line.points[line.points.size - 2].vector()).normalize_or_zero()
}

// Once serving has begun the cart brakes, and the tea cart can still nudge it aside, so long as
// that leaves the line straight.
fn Game.coast(edit self) {
  require @phase.is_won()

  var rolled = copy @cart, led = copy @line
  _ = @drive(edit rolled, @cart.velocity / -full_braking_speed)
  if follow(edit led, Point.nearest(rolled.position)) and led.is_straight() {
    @cart = rolled
    @line = led
  } else {
    @cart.velocity = vec2(0.0, 0.0)
  }
}

fn Game.serve(edit self) {
  require @phase == :serving

  // People hurry once there's food in sight.
  for _ in 0..3 { @queue.shuffle(0) }
  if @queue.waiting.is_empty() {
    @phase = :served
  } else if @ticks % serving_ticks == 0 {
    counter = @queue_trail().pose_at(F64(queue.counter_gap))
    @queue.serve_next()
    @diners.push(Diner { ticket: @queue.served, position: counter.position })
  }
}
