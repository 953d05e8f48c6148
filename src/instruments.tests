import system { FakeDisk }

with Fs, Disk, FileInfo, FileControl = FakeDisk.new()

// Parses the list as a server with `--receive 127.0.0.1:9000` does.
fn read(list: Str) -> List<Instrument> {
  Fs.write_file("list", list)
  settings.load(() => {
    parse(settings.read_file("list").utf8_lossy(), [Address { host: "127.0.0.1", port: 9000 }])
  })
}

test "a list may have comments, blank lines, tabs and CRLF" {
  [first, second] = read("# lab\r\n \t\r\n\ngc1  127.0.0.1:9010\t[::1]:9011 \r\n\tms-2\t:9020")[..]
    else panic("there aren't two instruments")
  expect first.name == "gc1" and first.receive == Address { host: "127.0.0.1", port: 9010 }
  expect first.send == Address { host: "::1", port: 9011 }
  expect second.name == "ms-2" and second.receive == Address { host: "", port: 9020 }
  expect second.send is none
}

test "a bad line is refused, with its number" {
  (line, mistake) = each(
    ("../x 127.0.0.1:9020", Mistake.bad_name),
    ("GC2 127.0.0.1:9020", :bad_name),
    ("é 127.0.0.1:9020", :bad_name),
    ("a23456789012345678901234567890123 127.0.0.1:9020", :bad_name),
    ("gc1 127.0.0.1:9020", :repeated_name),
    ("gc2", :wrong_fields),
    ("gc2 127.0.0.1:9020 127.0.0.1:9021 127.0.0.1:9022", :wrong_fields),
    ("gc2 9020", :bad_address),
    ("gc2 127.0.0.1:9020 127.0.0.1:65536", :bad_address),
    ("gc2 127.0.0.1:9020 #", :bad_address),
    ("gc2 127.0.0.1:9010", :repeated_address),
    ("gc2 127.0.0.1:9020 lab:9011", :repeated_address),
    ("gc2 127.0.0.1:9020 127.0.0.1:9020", :repeated_address),
    ("gc2 127.0.0.1:9000", :repeated_address),
    ("gc2 127.0.0.1:09010", :repeated_address),
    ("gc2 [::ffff:127.0.0.1]:9010", :repeated_address),
    ("gc2 LAB:9011", :repeated_address),
  )

  expect read("# lab\ngc1 127.0.0.1:9010 lab:9011\n{line}\n") fails BadList(e)
    and e == :line(3, mistake)
}

test "an address with no host is that of every IPv4 host" {
  expect read("a :9010 0.0.0.0:9010") fails :line(1, :repeated_address)
}

test "two hosts may have the same port, and any free port may be asked for twice" {
  expect read("a 127.0.0.2:9000 127.0.0.1:0\nb 127.0.0.1:0").size == 2
}

test "a list has 1 to 32 instruments, whose names may have 32 bytes" {
  lines = List.filled_by(33, n => "{n.zero_pad(32)} :{9100 + n}\n")
  expect read(lines[..32].join("")).size == 32
  expect read(lines.join("")) fails :line(33, :too_many)
  expect read(each("", "# lab\n\n")) fails :empty
}
