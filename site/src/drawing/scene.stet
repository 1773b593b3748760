// The whole restaurant, as it is at one tick of a game.
import ../game { Game, in_seconds }
import ../tea { TeaRound }
import ./carts { DumplingCart, TeaCart }
import ./people { Customer, TeaDrinker }
import ./scenery { DiningTable, Floor, Stripe, Walls }
import ./svg { path_through }

pub view Scene(shown: Game) {
  <Floor/>
  <path class="tea-route" d={path_through(shown.tea.route.points)}/>
  <g clip-path="url(#indoors)">
    for table in shown.line.tables {
      <Stripe table={table} to_cross={shown.line.windings.turn_to_undo(table.cloth)}/>
    }
  </g>
  <Walls/>
  for table in shown.line.tables { <DiningTable table={table}/> }
  <LunchLine shown={shown}/>
  <TeaLine round={shown.tea} seconds={in_seconds(shown.ticks)}/>
  <DumplingCart dumplings={shown.cart} is_shaken={shown.is_shaken()}/>
}

view LunchLine(shown: Game) {
  live trail = shown.queue_trail()
  live ribbon = path_through(shown.line.points.map(point => point.vector()))

  <path class="ribbon" class.straight={shown.phase.is_won()} d={@ribbon}/>
  for customer in shown.queue.waiting {
    <Customer ticket={customer.ticket} pose={@trail.pose_at(F64(customer.behind_cart))}/>
  }
}

view TeaLine(round: TeaRound, seconds: F64) {
  live leader = round.cart_at(seconds)
  live drinkers = round.drinkers_at(seconds)

  <path
    class="tea-ribbon"
    d={path_through([@leader.position] + @drinkers.map(pose => pose.position))}
  />
  for i, pose in @drinkers key i { <TeaDrinker number={i} pose={pose}/> }
  <TeaCart pose={@leader}/>
}
