import ./packhouse { Job, sizes_file }

fn names(rows: Str) -> Text { parse(sizes_file(rows)).map(size => size.name).join(" ") }

fn refusal(rows: Str) -> Text {
  _ = parse(sizes_file(rows)) catch e { return e.message }
  "accepted"
}

test "a row becomes a size" {
  permitted = Band { from: 90, below: 108 }
  expect parse(sizes_file("Small, 36, 3550, 90, 108, 9.6\r\n"))
    == [TraySize { name: "Small", count: 36, promised_grams: 3550, permitted, price: 9.60 }]
}

test "sizes are ordered by the fruit that they need" {
  expect names("big,30,3600,110,130,9\nsmall,36,3600,90,115,9\n") == "small big"
  expect names("big,30,3600,50,200,9\nsmall,36,3600,90,115,9\n") == "small big"
}

test "a token promise doesn't put a size ahead of a lighter range" {
  expect names("big,30,1,115,130,9\nsmall,36,3600,90,115,9\n") == "small big"
}

test "sizes that need the same fruit are ordered by their ranges, and then fullest first" {
  expect names("a,36,3600,91,115,9\nc,30,3000,90,115,9\nb,18,1800,90,120,9\n") == "c b a"
  expect names("a,18,1800,90,115,9\nb,36,3600,90,115,9\n") == "b a"
}

test "of two token promises in one range, the smaller for each fruit goes first" {
  expect names("a,36,2880,90,115,9\nb,18,900,90,115,9\n") == "b a"
}

test "every row is kept as it's written, and their order doesn't matter" (seed: u64) {
  job = Job.draw(seed)
  parsed = parse(job.sizes_csv())
  expect parsed.size == job.sizes.size and job.sizes.all(size => parsed.has(size))
  expect parse(Job { ..job, sizes: job.sizes.reversed() }.sizes_csv()) == parsed

  // The weight of a full tray of the permitted fruit that comes nearest to the promise.
  nearest = parsed.map(size => {
    size.promised_grams.clamp(size.count * size.permitted.from, size.count * size.permitted.below)
  })

  for i in 1..parsed.size {
    expect nearest[i - 1] * parsed[i].count <= nearest[i] * parsed[i - 1].count
  }
}

// With so few values, sizes often tie on all but one of their terms.
type Few = Int where 1 <= it <= 2
type Terms { count: Few, need: Few, from: Few, below: Few, price: Few }

// The sizes in their order on the line, without the names that they were given.
fn nameless_line(all: [Terms], name_of: fn(Int) -> Int) -> List<TraySize> {
  var text = ""
  for i, terms in all {
    (count, from, below) = (18 * terms.count, 80 + 10 * terms.from, 100 + 10 * terms.below)
    promised = count * (90 + 5 * terms.need)
    text += "{name_of(i)},{count},{promised},{from},{below},{terms.price}\n"
  }

  parse(sizes_file(text)).map(size => TraySize { ..size, name: "any" })
}

test "no size's place on the line depends on its name" (all: [Terms; 6]) {
  expect nameless_line(all, i => i) == nameless_line(all, i => 9 - i)
}

test "a name that would print as another's, or as nothing, is refused" {
  (unseen, rest) = (each("\u{a0}", "\u{200e}", "\u{1b}", "\u{200b}"), ",36,3600,90,115,9\n")
  expect refusal("a{rest}a{unseen}{rest}") == "size a is listed twice"
  expect refusal("{unseen}{rest}") == "a size's name can't be blank"
}

test "no character in Unicode makes a second name by being unseen or spelled in parts" {
  rest = ",36,3600,90,115,9\n"
  for code in 0x80..0x110000 {
    c = Char.of(u32(code)) else continue
    if unicode.is_default_ignorable(c) or c.is_space() or c.is_unsafe_to_print() {
      expect refusal("a{rest}a{c}{rest}") == "size a is listed twice"
      expect names("a {c} b{rest}") == "a b"
    } else if unicode.nfd("{c}") != "{c}" {
      expect refusal("a{c}{rest}a{unicode.nfd("{c}")}{rest}").ends_with("is listed twice")
    }
  }
}

test "mistakes are refused" {
  expect refusal("") == "no sizes are listed"
  expect refusal("a,36,3600,90,115,9\na,30,3600,110,130,9\n") == "size a is listed twice"
  expect refusal("a,36,3600,90,90,9\n").contains("from_g must be less than below_g")
  expect refusal("a,36,3600,90.5,115,9\n").contains("from_g")
  expect refusal("a,36,3600,90,1001,9\n").contains("below_g")
  expect refusal("a,0,3600,90,115,9\n").contains("count")
  expect refusal("a,36,0,90,115,9\n").contains("promised_g")
  expect refusal("a,36,3600,90,115,0\n").contains("price")
  expect refusal(",36,3600,90,115,9\n").contains("size")
}
