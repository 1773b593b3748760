import ./helpers { jade_and_chili, no_push }

const right = vec2(1.0, 0.0)
const down = vec2(0.0, 1.0)

fn rolled(take cart: Cart, push: Vector, ticks: Int) -> Cart {
  for _ in 0..ticks { cart.roll(push, 1.0 / 60.0) }
  cart
}

fn parked() -> Cart { Cart(vec2(0.0, 1000.0), 0.0) }

test "the cart coasts for about a meter and a half, and then stops dead" {
  rolling = rolled(parked(), right, 120)
  stopped = rolled(rolling, no_push, 120)
  expect 1200.0 < stopped.position.x - rolling.position.x < 1800.0
  expect stopped.velocity.length() == 0.0
}

test "the cart is slower to start across its casters than along them" {
  along = rolled(parked(), right, 15).velocity.length()
  expect rolled(parked(), down, 15).velocity.length() < along * 0.8
  expect rolled(parked(), -right, 15).velocity.length() < along * 0.8
}

test "the casters swivel first, and the body follows" {
  soon = rolled(parked(), down, 30)
  expect soon.casters.all(caster => caster > soon.heading)
  later = rolled(parked(), down, 240)
  expect later.heading.is_near(pi / 2.0, 0.01)
  expect later.casters.all(caster => caster.is_near(pi / 2.0, 0.01))
}

test "a longer push is no stronger" {
  expect rolled(parked(), right * 4.0, 60) == rolled(parked(), right, 60)
}

test "the cart stays off the tables and inside the walls" {
  push = direction(F64(each(0..16)) * tau / 16.0)
  var cart = Cart(vec2(0.0, 4000.0), 0.0), hardest = 0.0
  for _ in 0..300 {
    cart.roll(push, 1.0 / 60.0)
    hardest = max(hardest, cart.bounce_off_room(jade_and_chili))
    expect cart.position.x.abs() < 6081.0 and 419.0 < cart.position.y < 7581.0
    expect jade_and_chili.all(table => (cart.position - table.center.vector()).length() > 979.0)
  }

  expect hardest > 1000.0
}

test "the cart bounces back at three tenths of the speed at which it hit" {
  var cart = Cart { ..parked(), velocity: right * 1000.0 }
  expect cart.bounce_off(vec2(600.0, 1000.0), 200.0).is_near(1000.0, 0.001)
  expect (cart.velocity + right * 300.0).length() < 0.001 and cart.position.x.is_near(-20.0, 0.001)
}
