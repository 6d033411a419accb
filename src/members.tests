import io
import system { FakeDisk, FileTime }
import ./header { Kind }
import ./location { Location }

with Fs, Disk, FileInfo, FileControl = FakeDisk.new()

const usual = Header { mode: 0o644, time: :utc(FileTime.from_seconds(1_577_836_800)) }

// A made-up member. Its bytes are the byte at `at` in a file that holds "0123456789".
data Sketch {
  name: Text,
  at: Int = 0,
  header: Header = usual,
  format: Format? = none,
  members: List<Sketch> = [],
}

fn Sketch.contents(self, digits: Span) -> Contents {
  var members = Map<Step, Member>()
  for member in @members {
    members[:named(member.name.bytes, 1)] = Member {
      header: member.header,
      contents: member.contents(digits),
    }
  }

  Contents {
    bytes: digits.part(@at, 1) else panic("it's a digit"),
    digest: [u8(@at); 32],
    archive: if @format is some(format) { Archive { format, members } } else { none },
  }
}

fn differences(was: Sketch, now: Sketch) -> List<Text> {
  io.save("digits", "0123456789")
  file = io.open("digits")
  a = was.contents(Span.of(file))
  b = now.contents(Span.of(file))
  compare(a, b).map(found => {
    names = [Text("x")] + Location { path: "", steps: found.steps }.step_names()
    "{names.join(" > ")}: {describe(a, b, found.steps, found.aspect).join(" ")}"
  })
}

fn tar(at: Int, members: List<Sketch>) -> Sketch { Sketch { name: "t", at, format: :tar, members } }

fn file(name: Text, at: Int = 0) -> Sketch { Sketch { name, at } }

fn link(kind: Kind, target: Text) -> Sketch {
  Sketch { name: "a", header: Header { ..usual, kind, target } }
}

test "a member's contents, mode and time are judged separately, at any depth" {
  header = Header { mode: 0o4755, time: :utc(FileTime.from_seconds(1_612_137_600)) }
  was = tar(1, [tar(1, [file("a")])])
  now = tar(2, [tar(2, [Sketch { name: "a", at: 1, header }])])
  expect differences(was, now) == [
    `x > t > a: contents differ from line 1 - "0" + "1"`,
    "x > t > a: mode was 0644, is 4755",
    "x > t > a: time was 2020-01-01 00:00:00, is 2021-02-01 00:00:00",
  ]
}

test "a member that's missing or of another kind differs in that alone" {
  expect differences(
    tar(1, [file("a"), tar(1, [file("b")])]),
    tar(2, [link(:hard_link, "c"), file("c")]),
  )
    == [
      "x > a: was a file, is a hard link",
      "x > t: was a file, is missing",
      "x > c: was missing, is a file",
    ]
}

test "links of both kinds have targets" {
  kind = each(Kind.hard_link, Kind.plain(:link))
  expect differences(tar(1, [link(kind, "b")]), tar(2, [link(kind, "c d")]))
    == ["x > a: link target differs - b + 'c d'"]
}

test "order is judged on the members that both have" {
  was = tar(1, [file("a"), file("b"), file("c")])
  expect differences(was, tar(2, [file("b"), file("c")])) == ["x > a: was a file, is missing"]
  expect differences(was, tar(2, [file("c"), file("b")]))
    == ["x > a: was a file, is missing", "x: members are in another order"]
}

test "packing is shown for the innermost archive in which nothing differs" {
  expect differences(tar(1, [tar(3, [file("a")])]), tar(2, [tar(4, [file("a")])]))
    == [`x > t: packed differently - "3" + "4"`]
  expect differences(tar(1, [tar(3, [])]), tar(2, [tar(3, [])]))
    == [`x: packed differently - "1" + "2"`]
}

test "what isn't the same kind of archive in both is a plain file" {
  other = Sketch { ..tar(2, [file("b")]), format: each(none, some(Format.zip)) }
  expect differences(tar(1, [file("a")]), other) == [`x: contents differ from line 1 - "1" + "2"`]
  expect differences(other, tar(1, [file("a")])) == [`x: contents differ from line 1 - "2" + "1"`]
}
