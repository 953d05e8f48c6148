// What the bytes mean before any packet has gone.
fn hear(bytes: [u8]) -> Reply {
  var burst = Burst()
  burst.add(bytes)
  judge(burst, none)
}

test hear {
  ""             => :silence
  "\x06"         => :accepted(none)
  "\x06C"        => :accepted(:crc)
  "\x06\x15"     => :accepted(:sum)
  "\x15"         => :request(:sum)
  "CCC"          => :request(:crc)
  "CCC\x15"      => :request(:sum)
  "\x18\x18"     => :cancel
  "\x06\x18\x18" => :cancel
  "\x18"         => :garbled
  "\x06\x06"     => :garbled
  "\x07"         => :garbled
  "x\x06"        => :garbled
  "x\x18\x18"    => :garbled
}
