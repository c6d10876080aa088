// The lemmas behind a bench's claims.
part of bench

proof fn ends_after_first(orders: [Order], free_at: Moment) {
  claim if orders.size > 0 {
    end_of(orders, free_at) == end_of(orders[1..], end_of(orders[..1], free_at))
  }
}

proof fn ends_sooner_if_free_sooner(orders: [Order], sooner: Moment, later: Moment) {
  claim if sooner <= later { end_of(orders, sooner) <= end_of(orders, later) }
}

proof fn ends_sooner_without(orders: [Order], at: Int, free_at: Moment) {
  require 0 <= at < orders.size

  claim end_of(orders.without(at), free_at) <= end_of(orders, free_at)
}
