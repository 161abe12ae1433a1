test "width, case and emoji forms are folded" {
  expect fold("有ＸＬ吗？") == "有xl吗?".char_list()
  expect fold("Ⓜ️码３９㎏") == "m码39kg".char_list()
  expect fold("1️⃣2️⃣号") == "12号".char_list()
}

test "spaces and invisible characters are dropped" {
  expect fold(" 多 少\u{3000}钱\u{200b}\n") == "多少钱".char_list()
  expect fold("120 斤") == "120斤".char_list()
}

test "a space that parts two numbers or words is kept" {
  expect fold("160   120") == "160 120".char_list()
  expect fold("2 XL") == "2 xl".char_list()
  expect fold("1 米 4") == "1米 4".char_list() and fold("多少米 4") == "多少米4".char_list()
}

test "the digits inside a squared character don't join those beside it" {
  expect fold("2㏠") == "2 1日".char_list() and fold("㋀") == "1月".char_list()
  expect fold("80㎡3室") == "80m2 3室".char_list() and fold("80㎡的") == "80m2的".char_list()
}

test "raised and circled numbers don't become digits" { expect fold("10²①") == "10²①".char_list() }
