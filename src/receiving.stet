// Receives a batch of files from an instrument.
import server/listener { Connection }
import ./line
import ./wire { Check }

// A new connection is invited to send for a minute.
const offer_interval = 3s
const max_offers = 20

// Every fourth offer is for an instrument that knows only 8-bit sums. The offers go back to CRCs
// after it, because an adapter may connect long before its instrument starts to listen.
fn offer(attempt: Size) -> Check {
  if attempt % 4 == 3 { :sum } else { :crc }
}

pub fn receive_batch(edit connection: Connection) {
  for attempt in 0..max_offers {
    line.say(edit connection, [offer(attempt).invitation])
    connection.mark_idle()
    _ = line.listen(edit connection, offer_interval, _ => line.quiet_gap)
  }
}
