八千代物産株式会社　第１２期　事業報告（2023年4月1日〜2024年3月31日）
千葉県四街道市一番町三丁目　代表取締役　五十嵐三郎

１．当期の売上高は1234567000円、営業損益は-1234000000円でした。
２．関東一円の百円ショップ向けに3200000円、北米向けにUS$150000000を出荷しました。
３．１株当たり損益は-12.34円です。従業員は三千五百人です。
４．1989年2月28日付の契約により、金12000000圓也を2024年4月30日に支払います。
５．来期は３〜５億円の投資と、数千万円の改修を見込みます（単位：百万円）。
６．平成31年5月1日の入金1,23,456円は確認中です。

損益計算書（単位：百万円）

科目	2022年度	2023年度	前期比
売上高	12345000000円	13579000000円	110.0
営業損益	－	-58000000円	
特別損失	(120)	2023	
従業員数	310	325	4.8%
北米（千米ドル）	1,750	1,820	
会費	30000円	500000円	

部門別（単位：千円）
部門	売上高	店舗
関東	1200000円	14000円

地域別（単位：千円、％）
関東	1,200	45.2

商品別（単位：千円）
食品　1,200　800
