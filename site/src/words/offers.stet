// The words on the buttons that build an exchange.
import ../rules/messages { Tag }
import ../rules/moves { Move }
import ../rules/world { World }
import ./names { charge_name, tag_name }

pub fn offer(world: World, move: Move) -> Text {
  match move {
    :deliver(_) => "Deliver"
    :lose(_) => "Lose"
    :decline(_) => "Decline"
    :pay => if world.shop.clicks == 0 { "Customer clicks Pay" } else { "Customer clicks Pay again" }
    :pay_for(_) => "Customer changes the cart"
    :shop_timeout(tag) => "Shop times out on {tag_name(tag)}"
    :gateway_timeout(tag) => "Gateway times out on {name_of_charge(world, tag)}"
    :notify_again(tag) => "Notify again about {name_of_charge(world, tag)}"
    :refund_by_hand(origin) => "Merchant refunds {name_of_charge(world, origin)}"
  }
}

fn name_of_charge(world: World, tag: Tag) -> Text {
  charge =
    world.gateway.charge_from(tag) else panic("this request created a charge or started its refund")
  charge_name(charge.number)
}
