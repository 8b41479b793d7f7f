// The columns are `was`, `faulty` and `suggested`.
test merged {
  "  cd /a;  make -j", "cd /a; make", "cd /a; gmake" => some("  cd /a;  gmake -j")
  "x a  b c y", "a  b c", "A b\tC"                   => some("x A b\tC y")
  "x a b c y", "a  b c", "A b C"                     => none
  "(ls -l)", "ls\t-l", "ls\t-a"                      => some("(ls -a)")
  "first\nmake -j", "make", "gmake"                  => some("first\ngmake -j")
}

test "added or dropped words take back the word before, or else the word after" {
  expect merged("so a, b", "a b", "a new b") == "so a new, b"
  expect merged("so a, b", "a b", "new a b") == "so new a, b"
  expect merged("so a old, b", "a old b", "a b") == "so a, b"
  expect merged("so old a, b", "old a b", "a b") == "so a, b"
  expect merged("so a", "a", "a a") == "so a a"
  expect merged("so b", "a b", "a new b") is none
}

test "words are merged only if they're there just once, with no letter or digit touching them" {
  expect merged("use us, thus", "us", "them") == "use them, thus"
  expect merged("«us»", "us", "them") == "«them»"
  expect merged(each("us or us", "use", "4us", "éus", "us٣", "US", ""), "us", "them") is none
  expect merged("a a a", "a a", "b c") is none
}

test "nothing is merged if it changes nothing, or if a wording is empty or has several lines" {
  expect merged("a b -j", "a b", each("a b", " a  b", "", "a\nb", "a b\nc")) is none
  expect merged("a b -j", each("", " ", "a\nb"), "a c") is none
}
