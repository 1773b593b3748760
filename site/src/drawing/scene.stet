// The whole restaurant, as it is at one tick of a game.
import ../floor { Point }
import ../game { Game, Undoing, in_seconds }
import ../tea { TeaRound }
import ./carts { DumplingCart, TeaCart }
import ./people { Customer, HappyDiner, TeaDrinker }
import ./scenery { DiningTable, Floor, FoldedMark, ReachMark, Stripe, Walls }
import ./strands { strands_of }
import ./svg { moved, path_through }

pub view Scene(shown: Game) {
  <Floor/>
  <path class="tea-route" d={path_through(shown.tea.route.points)}/>
  <g clip-path="url(#indoors)">
    for table in shown.line.tables {
      <Stripe table={table} to_cross={shown.line.windings.turn_to_undo(table.cloth)}/>
    }
  </g>
  <Walls/>
  for fold in shown.folds key fold.table.cloth { <FoldedMark table={fold.table}/> }
  if shown.table_to_fold() is some(table) { <ReachMark table={table}/> }
  for table in shown.line.tables { <DiningTable table={table}/> }
  <LunchLine shown={shown}/>
  for diner in shown.diners {
    <HappyDiner ticket={diner.ticket} position={diner.position}/>
  }
  <TeaLine round={shown.tea} seconds={in_seconds(shown.ticks)}/>
  if shown.fresh_undoing() is some((undoing, age)) { <Burst undoing={undoing} age={age}/> }
  <DumplingCart dumplings={shown.cart} is_shaken={shown.is_shaken()}/>
}

view LunchLine(shown: Game) {
  live trail = shown.queue_trail()
  live length = shown.line.length()
  live ribbon = path_through(shown.line.points.map(point => point.vector()))
  live way_back = List.filled_by(25, i => @trail.pose_at(F64(min(i * 150, @length))).position)

  if not shown.phase.is_won() { <path class="way-back" d={path_through(@way_back)}/> }
  <path
    class="ribbon"
    class.straight={shown.phase.is_won()}
    class.empty={shown.queue.waiting.is_empty()}
    d={@ribbon}
  />

  // The front of the line is drawn last, so that it's on top where the line crosses itself.
  if not shown.phase.is_won() { <Strands paths={strand_paths(shown.line.points)}/> }
  for customer in shown.queue.waiting.reversed() {
    <Customer ticket={customer.ticket} pose={@trail.pose_at(F64(customer.behind_cart))}/>
  }
}

fn strand_paths(points: [Point]) -> List<Text> {
  strands_of(points).map(strand => path_through(strand.map(point => point.vector())))
}

// Each strand is a little paler than the one ahead, so that laps which run together differ.
view Strands(paths: [Text]) {
  for i, path in paths key i {
    from_cart = paths.size - 1 - i
    <g class="strand">
      <path class="edge" d={path}/>
      <path class="core" d={path} stroke="hsl(10 76% {min(48 + from_cart * 5 / 2, 92)}%)"/>
    </g>
  }
}

view TeaLine(round: TeaRound, seconds: F64) {
  live leader = round.cart_at(seconds)
  live drinkers = round.drinkers_at(seconds)

  <path
    class="tea-ribbon"
    d={path_through([@leader.position] + @drinkers.map(pose => pose.position))}
  />
  for i, pose in @drinkers key i { <TeaDrinker number={i} pose={pose}/> }
  <TeaCart pose={@leader}/>
}

view Burst(undoing: Undoing, age: F64) {
  live reach = 500.0 + 1100.0 * age.sqrt()

  <g
    class="burst cloth-{undoing.winding.cloth.name}"
    transform={moved(undoing.place)}
    opacity={1.0 - age * age}
  >
    <circle r={@reach * 0.75} stroke-width={140.0 * (1.0 - age)}/>
    <circle r={@reach} stroke-width="130" pathLength="14" stroke-dasharray="0.01 0.99"/>
  </g>
}
