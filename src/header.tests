fn file(name: Str, length: Size) -> Announcement { :file(Header { name: copy name.bytes, length }) }

test parse {
  "run.dat\01234\0\0"                  => file("run.dat", 1234)
  "run.dat\01234 13570341320 100644\0" => file("run.dat", 1234)
  "empty\00\0"                         => file("empty", 0)
  "\0\0\0"                             => :end_of_batch
  "\00 0 0\0"                          => :end_of_batch
}

test "a length that's missing or isn't a whole number is no length" {
  fields = each("", "\0", "\0\0", "\0-1\0", "\012x\0", "\012", "\099999999999999999999\0")
  expect parse("a{fields}") == :no_length(['a'])
}

test "a name is made safe" {
  for (name, safe) in [
    ("RUN 1.DAT", "RUN 1.DAT"),
    ("../../etc/passwd", "passwd"),
    (`C:\DATA\RUN.DAT`, "RUN.DAT"),
    ("A:RUN.DAT", "RUN.DAT"),
    ("..", "_."),
    ("logs/", "_"),
    ("a\nbé", "a_b__"),
  ] {
    expect safe_name(name) == safe
  }

  expect safe_name("n".repeat(900)) == "n".repeat(200)
}

test "a header reads back, in a long block if it needs one" (length: Size) {
  for (name, size) in [("run.dat", 128), ("n".repeat(255)[..], 1024)] {
    data = write(name, length) else panic("it fits")
    expect data.size == size and parse(data) == file(name, length)
  }
}
