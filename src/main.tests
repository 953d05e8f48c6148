// These tests run the real main on a simulated network, disk and clock.
import server/scenarios { checkpoint, send_sigterm, write_bytes, write_bytes_until }

with scenarios

fn with_server(scene: fn()) {
  scenarios.run(main, settings: ["--receive", "127.0.0.1:8090"], scene)
}

test "a silent instrument is offered both checksums for a minute" {
  with_server(() => {
    offers = write_bytes_until("a", [], 61s, _ => false)
    expect offers.bytes() == "CCC\x15".repeat(5)
    expect offers.is_closed()
  })
}

test "a shutdown doesn't wait for an instrument that hasn't begun" {
  with_server(() => {
    expect write_bytes("a", [], 1s).bytes() == "C"
    since = checkpoint()
    send_sigterm()
    expect since.exit_codes() == [0]
    expect checkpoint().at - since.at < 1000
  })
}
