fn numeral_in(text: Str) -> Text {
  start = Cursor { text, at: 0, is_complete: true }
  end = after_numeral(start) else return ""
  start.text_to(end)
}

test numeral_in {
  "１億２，３４５万円" => "１億２，３４５万"
  "1.5億。"            => "1.5億"
  "100. 200"           => "100"
  "100,円"             => "100"
  "1,,234円"           => "1,,234"
  ".5億円"             => ".5億"
  "十数万円"           => "十数万"
  "数百万円"           => "数百万"
  "数100円"            => ""
  "100数量"            => "100"
  "京100"              => ""
  "○100"               => ""
  "3〜5万円"           => "3〜5万"
  "3 〜 △5万円"        => "3 〜 △5万"
  "3から5万円"         => "3から5万"
  "3からの"            => "3"
  "3 - 5万円"          => "3 - 5万"
  "3 -5万円"           => "3"
  "3,△5万円"           => "3"
  "1,234 百万円"       => "1,234 百万"
  "1億 2000万円"       => "1億 2000万"
  "廿 億"              => "廿 億"
  "1 234円"            => "1 234"
  "1, 234円"           => "1, 234"
  "1 2345円"           => "1"
  "2023 100円"         => "2023"
  "3 〜5万円"          => "3 〜5万"
  ".五万円"            => ""
  "5万 数百人"         => "5万"
  "100 京都"           => "100"
}

test "a numeral that may go on says where to carry on from" {
  expect after_numeral(Cursor { text: "12,", at: 0, is_complete: false }) fails :rest_of_numeral(2)
  expect rest_of_numeral(Cursor { text: "12,345円", at: 2, is_complete: false }).at == 6
}

test "each link joins two numbers" {
  marks = "~ ～ 〜 ∼ / 、 ・ ･ → ⇒ - − ‐ ― ー ｰ"
  link = each("{marks} から ないし 乃至 または 又は 分の か と や".words().list())
  qualifier = each("", "△", "▲", "▽", "▼", "+", "-", "−", "マイナス", "約")
  expect numeral_in("3{link}{qualifier}5万円") == "3{link}{qualifier}5万"
}
