// The rules that keep an order's books, its refunds and its disputes in step.
part of state

fn money_rules(before: State, after: State, edit tx: Tx) {
  // Order's own claim keeps these three totals and the refunds within the purchase.
  disputed_adds_up = tx.keeps_rule(
    "an order's disputed total is the sum of its disputes",
    after.adds_up(before, part: it => it.disputed, total: it => it.disputed),
  )
  proved require disputed_adds_up

  lost_adds_up = tx.keeps_rule(
    "an order's lost total is the sum of its disputes' losses",
    after.adds_up(before, part: it => it.lost, total: it => it.lost),
  )
  proved require lost_adds_up

  refunded_adds_up = tx.keeps_rule(
    "an order counts a dispute's refunded money once",
    after.adds_up(before, part: it => it.refunded, total: it => it.refunded_while_open),
  )
  proved require refunded_adds_up

  refunds_pay_disputes = tx.keeps_rule(
    "a refund pays the open or lost money of the dispute it names",
    after.orders.all_changes(before.orders, (order_id, old_order, new_order) => {
      order = new_order else return true
      order.refunds.all(refund => {
        id = refund.dispute else return true
        paid = refunded_for(order, id) - refunded_for(old_order, id)
        if paid == 0 { return true }
        was = before.disputes.get(id) else return false
        dispute = after.disputes.get(id) else return false
        was.order_id == order_id
          and if was.stage is :closed(_) {
            refunded_for(order, id) <= was.parts.refunded + was.parts.lost
          } else {
            dispute.parts.refunded == was.parts.refunded + paid
          }
      })
    }),
  )
  proved require refunds_pay_disputes

  refunded_was_paid = tx.keeps_rule(
    "only a recorded refund adds to a dispute's refunded part",
    after.disputes.all_changes(before.disputes, (id, old_dispute, new_dispute) => {
      was = old_dispute else return true
      dispute = new_dispute else return true
      (old_order, order) = (before.orders.get(was.order_id), after.orders.get(was.order_id))
      dispute.parts.refunded
        <= was.parts.refunded + refunded_for(order, id) - refunded_for(old_order, id)
    }),
  )
  proved require refunded_was_paid

  only_new_money = tx.keeps_rule(
    "refunded or disputed money isn't disputed again",
    after.all_saved_orders(before, (was, order) => {
      order.disputed <= (was?.disputed else 0)
        or refunded_for(order, none) + order.disputed <= order.purchase.amount
    }),
  )
  proved require only_new_money
}

// Whether each order's `total` has moved by as much as that `part` of its disputes.
inline fn State.adds_up(
  self,
  before: State,
  part: fn(Parts) -> Int,
  total: fn(Order) -> Int,
) -> Bool {
  @disputes.totals_match(
    before.disputes,
    key: dispute => dispute.order_id,
    amount: dispute => part(dispute.parts),
    totals: @orders,
    totals_before: before.orders,
    total: order => total(order),
  )
}

fn refunded_for(saved: Order?, dispute: Text?) -> Int {
  order = saved else return 0
  order.refunds.sum(refund => if refund.dispute == dispute { refund.amount } else { 0 })
}
