{"input_offset":60,"output_offset":60,"original":"令和５年４月１日","replacement":"2023年4月1日","date":{"year":2023,"month":4,"day":1}}
{"input_offset":87,"output_offset":78,"original":"令和６年３月３１日","replacement":"2024年3月31日","date":{"year":2024,"month":3,"day":31}}
{"input_offset":222,"output_offset":202,"original":"１２億３，４５６万７千円","replacement":"1234567000円","amount":{"value":"1234567000","currency":"JPY"}}
{"input_offset":276,"output_offset":233,"original":"△１，２３４百万円","replacement":"-1234000000円","amount":{"value":"-1234000000","currency":"JPY"}}
{"input_offset":364,"output_offset":308,"original":"三百二十万円","replacement":"3200000円","amount":{"value":"3200000","currency":"JPY"}}
{"input_offset":400,"output_offset":336,"original":"US$1.5億","replacement":"US$150000000","amount":{"value":"150000000","currency":"USD"}}
{"input_offset":464,"output_offset":403,"original":"▲１２円３４銭","replacement":"-12.34円","amount":{"value":"-12.34","currency":"JPY"}}
{"input_offset":537,"output_offset":464,"original":"平成元年二月二十八日","replacement":"1989年2月28日","date":{"year":1989,"month":2,"day":28}}
{"input_offset":594,"output_offset":507,"original":"壱阡弐百萬圓","replacement":"12000000圓","amount":{"value":"12000000","currency":"JPY"}}
{"input_offset":618,"output_offset":524,"original":"R6.4.30","replacement":"2024年4月30日","date":{"year":2024,"month":4,"day":30}}
{"input_offset":662,"output_offset":577,"original":"３〜５億円","replacement":"３〜５億円","flag":"range"}
{"input_offset":692,"output_offset":607,"original":"数千万円","replacement":"数千万円","flag":"vague_number"}
{"input_offset":743,"output_offset":658,"original":"百万円","replacement":"百万円","flag":"unit_heading"}
{"input_offset":765,"output_offset":680,"original":"平成31年5月1日","replacement":"平成31年5月1日","flag":"outside_era"}
{"input_offset":793,"output_offset":708,"original":"1,23,456円","replacement":"1,23,456円","flag":"malformed_number"}
