// The rules that hold of a whole run. None of this is built into the page.
part of run

// A shop with "Do nothing" asks to refund only the charges that the merchant has chosen so far.
pub proof fn a_shop_that_does_nothing_asks_only_for_the_merchant(run: Run, position: Int) {
  require run.at(0).shop.behavior.on_extra == :nothing
  require 0 <= position <= run.steps.size

  claim run.at(position).shop.behavior.on_extra == :nothing
  claim every request in run.at(position).shop.requests {
    if request.purpose is :refund(number) {
      any step in run.steps[..position] {
        step.move == :refund_by_hand(run.at(position).gateway.charges[number].origin)
      }
    }
  }

  if position == 0 { return }
  a_shop_that_does_nothing_asks_only_for_the_merchant(run, position - 1)
  only_the_merchant_starts_a_refund_for_a_shop_that_does_nothing(
    run.at(position - 1),
    run.steps[position - 1].move,
  )
}
