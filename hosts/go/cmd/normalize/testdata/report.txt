八千代物産株式会社　第１２期　事業報告（令和５年４月１日〜令和６年３月３１日）
千葉県四街道市一番町三丁目　代表取締役　五十嵐三郎

１．当期の売上高は１２億３，４５６万７千円、営業損益は△１，２３４百万円でした。
２．関東一円の百円ショップ向けに三百二十万円、北米向けにUS$1.5億を出荷しました。
３．１株当たり損益は▲１２円３４銭です。従業員は三千五百人です。
４．平成元年二月二十八日付の契約により、金壱阡弐百萬圓也をR6.4.30に支払います。
５．来期は３〜５億円の投資と、数千万円の改修を見込みます（単位：百万円）。
６．平成31年5月1日の入金1,23,456円は確認中です。
