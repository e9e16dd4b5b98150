import ./fixtures { over_both_averages }
import ./review { spoilers }
import ./situation { situation_of }

test "a spoiler that had no swap is tried again until over 100,000 tries have been in vain" {
  now = situation_of(over_both_averages(1, 100), 1) else panic("there's a shipment")
  [missed, untried] = spoilers(now.shipment, now.cargo) else panic("both deliveries spoil it")
  var misses = Misses()
  for _ in 0..1000 { misses.record(missed) }
  expect not misses.rules_out(now, missed)
  misses.record(missed)
  expect misses.rules_out(now, missed) and not misses.rules_out(now, untried)
}
