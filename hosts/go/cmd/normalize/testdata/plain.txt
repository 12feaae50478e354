八千代物産株式会社　第１２期　事業報告（2023年4月1日〜2024年3月31日）
千葉県四街道市一番町三丁目　代表取締役　五十嵐三郎

１．当期の売上高は1234567000円、営業損益は-1234000000円でした。
２．関東一円の百円ショップ向けに3200000円、北米向けにUS$150000000を出荷しました。
３．１株当たり損益は-12.34円です。従業員は三千五百人です。
４．1989年2月28日付の契約により、金12000000圓也を2024年4月30日に支払います。
５．来期は３〜５億円の投資と、数千万円の改修を見込みます（単位：百万円）。
６．平成31年5月1日の入金1,23,456円は確認中です。
