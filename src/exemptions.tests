import ./samples { converted, flagged, is_left_alone }

test "a figure inside an exempt word is left alone" {
  expect is_left_alone(
    each("百円ショップ", "１００円ショップ", "関東一円で", "昭和三十年会", "万一の一元化")
  )
}

test "a figure beside an exempt word is converted" {
  expect converted("百円ショップで三百円") == "百円ショップで300円"
  expect converted("関東一円△1億円") == "関東一円-100000000円"
  expect converted("百円ショー、昭和三十年") == "100円ショー、1955年"
}

test flagged {
  "均一百円"       => ("一百円", :overlaps_exempt_word)
  "万一千円"       => ("万一千円", :overlaps_exempt_word)
  "三百円ショップ" => ("三百円", :overlaps_exempt_word)
  "四月四日市工場" => ("四月四日", :overlaps_exempt_word)
}
