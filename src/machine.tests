import ./helpers { in_main }

test "arithmetic" {
  expect in_main("print(1 + 2 * 3); print(-7 / 2, ~0, !5, !0);") == "7\n-3-101\n"
  expect in_main("write(6 & 3 == 2, 1 << 4); put('!');") == "116!"
  expect in_main("print(1);\nprint(2, 1 % 0); print(3);") == "1\n[2: invalid arithmetic]"
}

test "&& and || give 0 or 1, and skip what they don't need" {
  expect in_main("write(2 && 3, 2 && 0, 0 && 1 / 0, 0 || 3, 0 || 0, 2 || 1 / 0);") == "100101"
}

expect in_main("write(1); exit(); write(2);") == "1"
