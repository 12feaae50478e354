{"input_offset":60,"output_offset":60,"original":"令和５年４月１日","replacement":"2023年4月1日","date":{"year":2023,"month":4,"day":1}}
{"input_offset":87,"output_offset":78,"original":"令和６年３月３１日","replacement":"2024年3月31日","date":{"year":2024,"month":3,"day":31}}
{"input_offset":222,"output_offset":202,"original":"１２億３，４５６万７千円","replacement":"1234567000円","amount":{"value":"1234567000","currency":"JPY"}}
{"input_offset":276,"output_offset":233,"original":"△１，２３４百万円","replacement":"-1234000000円","amount":{"value":"-1234000000","currency":"JPY"}}
{"input_offset":364,"output_offset":308,"original":"三百二十万円","replacement":"3200000円","amount":{"value":"3200000","currency":"JPY"}}
{"input_offset":400,"output_offset":336,"original":"US$1.5億","replacement":"US$150000000","amount":{"value":"150000000","currency":"USD"}}
{"input_offset":464,"output_offset":403,"original":"▲１２円３４銭","replacement":"-12.34円","amount":{"value":"-12.34","currency":"JPY"}}
{"input_offset":537,"output_offset":464,"original":"平成元年二月二十八日","replacement":"1989年2月28日","date":{"year":1989,"month":2,"day":28}}
{"input_offset":594,"output_offset":507,"original":"壱阡弐百萬圓","replacement":"12000000圓","amount":{"value":"12000000","currency":"JPY"}}
{"input_offset":618,"output_offset":524,"original":"R6.4.30","replacement":"2024年4月30日","date":{"year":2024,"month":4,"day":30}}
{"input_offset":662,"output_offset":577,"original":"３〜５億円","replacement":"３〜５億円","flag":"range"}
{"input_offset":692,"output_offset":607,"original":"数千万円","replacement":"数千万円","flag":"vague_number"}
{"input_offset":743,"output_offset":658,"original":"百万円","replacement":"百万円","flag":"unit_heading"}
{"input_offset":765,"output_offset":680,"original":"平成31年5月1日","replacement":"平成31年5月1日","flag":"outside_era"}
{"input_offset":793,"output_offset":708,"original":"1,23,456円","replacement":"1,23,456円","flag":"malformed_number"}
{"input_offset":854,"output_offset":769,"original":"百万円","replacement":"百万円","flag":"unit_heading"}
{"input_offset":875,"output_offset":790,"original":"令和４年","replacement":"2022年","date":{"year":2022}}
{"input_offset":891,"output_offset":801,"original":"令和５年","replacement":"2023年","date":{"year":2023}}
{"input_offset":927,"output_offset":832,"original":"12,345","replacement":"12345000000円","amount":{"value":"12345000000","currency":"JPY"},"heading":{"unit":"百万円","input_offset":854}}
{"input_offset":934,"output_offset":847,"original":"１３，５７９","replacement":"13579000000円","amount":{"value":"13579000000","currency":"JPY"},"heading":{"unit":"百万円","input_offset":854}}
{"input_offset":953,"output_offset":862,"original":"110.0","replacement":"110.0","flag":"other_unit"}
{"input_offset":976,"output_offset":885,"original":"△ 58","replacement":"-58000000円","amount":{"value":"-58000000","currency":"JPY"},"heading":{"unit":"百万円","input_offset":854}}
{"input_offset":997,"output_offset":912,"original":"(120)","replacement":"(120)","flag":"unclear_cell"}
{"input_offset":1003,"output_offset":918,"original":"2023","replacement":"2023","flag":"unclear_cell"}
{"input_offset":1022,"output_offset":937,"original":"310","replacement":"310","flag":"other_unit"}
{"input_offset":1026,"output_offset":941,"original":"325","replacement":"325","flag":"other_unit"}
{"input_offset":1044,"output_offset":959,"original":"千米ドル","replacement":"千米ドル","flag":"unit_heading"}
{"input_offset":1060,"output_offset":975,"original":"1,750","replacement":"1,750","flag":"other_unit"}
{"input_offset":1066,"output_offset":981,"original":"1,820","replacement":"1,820","flag":"other_unit"}
{"input_offset":1080,"output_offset":995,"original":"3万円","replacement":"30000円","amount":{"value":"30000","currency":"JPY"}}
{"input_offset":1088,"output_offset":1004,"original":"0.5","replacement":"500000円","amount":{"value":"500000","currency":"JPY"},"heading":{"unit":"百万円","input_offset":854}}
{"input_offset":1115,"output_offset":1037,"original":"千円","replacement":"千円","flag":"unit_heading"}
{"input_offset":1156,"output_offset":1078,"original":"1,200","replacement":"1200000円","amount":{"value":"1200000","currency":"JPY"},"heading":{"unit":"千円","input_offset":1115}}
{"input_offset":1162,"output_offset":1089,"original":"14","replacement":"14000円","amount":{"value":"14000","currency":"JPY"},"heading":{"unit":"千円","input_offset":1115}}
{"input_offset":1187,"output_offset":1120,"original":"千円","replacement":"千円","flag":"unit_heading"}
{"input_offset":1243,"output_offset":1176,"original":"千円","replacement":"千円","flag":"unit_heading"}
