// The words on the buttons that build an exchange.
import ../rules/moves { Move }
import ../rules/world { World }
import ./names { charge_behind, charge_name, tag_name }

pub fn offer(world: World, move: Move) -> Text {
  match move {
    :deliver(_) => "Deliver"
    :lose(_) => "Lose"
    :decline(_) => "Decline"
    :pay => if world.shop.clicks == 0 { "Customer clicks Pay" } else { "Customer clicks Pay again" }
    :pay_for(_) => "Customer changes the cart"
    :shop_timeout(tag) => "Shop times out on {tag_name(tag)}"
    :gateway_timeout(tag) => "Gateway times out on {charge_name(charge_behind(world, tag).number)}"
    :notify_again(tag) => "Notify again about {charge_name(charge_behind(world, tag).number)}"
    :refund_by_hand(origin) => "Merchant refunds {charge_name(charge_behind(world, origin).number)}"
  }
}
