// These tests run the real main on a simulated network, disk and clock.
import server/scenarios { checkpoint, send_sigterm, write_bytes, write_bytes_until }

import ./instrument {
  ack, begin_file, block, cancel, delivered, end_file, header, histories, last_header, paths_in,
  say,
}

with scenarios

fn with_server(scene: fn()) {
  scenarios.run(main, settings: ["--receive", "127.0.0.1:8090"], scene)
}

test "a silent instrument is offered both checksums for a minute" {
  with_server(() => {
    offers = write_bytes_until("a", [], 61s, _ => false)
    expect offers.bytes() == "CCC\x15".repeat(5)
    expect offers.is_closed()
  })
}

test "a shutdown doesn't wait for an instrument that hasn't begun" {
  with_server(() => {
    expect write_bytes("a", [], 1s).bytes() == "C"
    since = checkpoint()
    send_sigterm()
    expect since.exit_codes() == [0]
    expect checkpoint().at - since.at < 1000
  })
}

test "a batch is delivered, with each file trimmed to its length" {
  with_server(() => {
    begin_file("a", "first.dat", 1026)
    expect say("a", block(1, "x".repeat(1024))) == ack
    expect say("a", block(2, "y\x1a")) == ack
    expect paths_in("inbox").is_empty()
    end_file("a")

    expect say("a", header("../empty", 0)) == "{ack}C"
    end_file("a")
    expect say("a", last_header()) == ack

    expect delivered("first.dat") == [concat(["x".repeat(1024), "y\x1a"])]
    expect delivered("empty") == [List<u8>()]
    expect histories("inbox").map(history => history.name) == ["first.dat", "../empty"]
    expect histories("inbox").all(history => history.errors.is_empty() and history.failure is none)
  })
}

test "a skipped block fails its file, and leaves the earlier one" {
  with_server(() => {
    begin_file("a", "good", 0)
    end_file("a")
    expect say("a", header("bad", 300)) == "{ack}C"
    expect say("a", block(1, "one")) == ack
    expect say("a", block(3, "three")) == cancel

    expect histories("inbox").map(history => history.name) == ["good"]
    expect histories("failed").map(history => history.failure) == [:skipped_block]
    expect delivered("bad").is_empty() and paths_in("partial").is_empty()
  })
}
