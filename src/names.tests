// Names are tried through the sizes file here, and through the contracts file in contracts.tests.
import ./packhouse { line_names, sizes_refusal }

test "a name that would print as another's, or as nothing, is refused" {
  (unseen, rest) = (each("\u{a0}", "\u{200e}", "\u{1b}", "\u{200b}"), ",36,3600,90,115,9\n")
  expect sizes_refusal("a{rest}a{unseen}{rest}") == "size a is listed twice"
  expect sizes_refusal("{unseen}{rest}") == "a size's name can't be blank"
}

test "no character in Unicode makes a second name by being unseen or spelled in parts" {
  rest = ",36,3600,90,115,9\n"
  for code in 0x80..0x110000 {
    c = Char.of(u32(code)) else continue
    if unicode.is_default_ignorable(c) or c.is_space() or c.is_unsafe_to_print() {
      expect sizes_refusal("a{rest}a{c}{rest}") == "size a is listed twice"
      expect line_names("a {c} b{rest}") == "a b"
    } else if unicode.nfd("{c}") != "{c}" {
      expect sizes_refusal("a{c}{rest}a{unicode.nfd("{c}")}{rest}").ends_with("is listed twice")
    }
  }
}
