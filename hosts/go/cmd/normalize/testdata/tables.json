{
  "eras": [
    {"name": "明治", "first_day": "1868-01-25", "last_day": "1912-07-29"},
    {"name": "㍾", "first_day": "1868-01-25", "last_day": "1912-07-29"},
    {"name": "大正", "first_day": "1912-07-30", "last_day": "1926-12-24"},
    {"name": "㍽", "first_day": "1912-07-30", "last_day": "1926-12-24"},
    {"name": "昭和", "first_day": "1926-12-25", "last_day": "1989-01-07"},
    {"name": "㍼", "first_day": "1926-12-25", "last_day": "1989-01-07"},
    {"name": "S", "first_day": "1926-12-25", "last_day": "1989-01-07"},
    {"name": "平成", "first_day": "1989-01-08", "last_day": "2019-04-30"},
    {"name": "㍻", "first_day": "1989-01-08", "last_day": "2019-04-30"},
    {"name": "H", "first_day": "1989-01-08", "last_day": "2019-04-30"},
    {"name": "令和", "first_day": "2019-05-01"},
    {"name": "㋿", "first_day": "2019-05-01"},
    {"name": "R", "first_day": "2019-05-01"}
  ],
  "currencies": [
    {"word": "¥", "code": "JPY", "position": "prefix"},
    {"word": "JPY", "code": "JPY", "position": "prefix"},
    {"word": "円", "code": "JPY", "position": "suffix"},
    {"word": "圓", "code": "JPY", "position": "suffix"},
    {"word": "JPY", "code": "JPY", "position": "suffix"},
    {"word": "銭", "code": "JPY", "position": "hundredths"},
    {"word": "$", "code": "USD", "position": "prefix"},
    {"word": "US$", "code": "USD", "position": "prefix"},
    {"word": "USD", "code": "USD", "position": "prefix"},
    {"word": "ドル", "code": "USD", "position": "suffix"},
    {"word": "米ドル", "code": "USD", "position": "suffix"},
    {"word": "USD", "code": "USD", "position": "suffix"},
    {"word": "セント", "code": "USD", "position": "hundredths"},
    {"word": "€", "code": "EUR", "position": "prefix"},
    {"word": "EUR", "code": "EUR", "position": "prefix"},
    {"word": "ユーロ", "code": "EUR", "position": "suffix"},
    {"word": "EUR", "code": "EUR", "position": "suffix"},
    {"word": "セント", "code": "EUR", "position": "hundredths"},
    {"word": "CNY", "code": "CNY", "position": "prefix"},
    {"word": "人民元", "code": "CNY", "position": "suffix"},
    {"word": "CNY", "code": "CNY", "position": "suffix"}
  ],
  "exempt_words": [
    "百円ショップ",
    "100円ショップ",
    "関東一円",
    "全国一円",
    "均一",
    "同一",
    "統一",
    "唯一",
    "万一",
    "万が一",
    "円滑",
    "四日市",
    "八日市"
  ],
  "label_words": [
    "%",
    "率",
    "比",
    "員数",
    "人数",
    "件数",
    "株式数",
    "数量",
    "当たり",
    "単価",
    "番号",
    "コード",
    "注記"
  ]
}
