八千代物産株式会社　第１２期　事業報告（令和５年４月１日〜令和６年３月３１日）
千葉県四街道市一番町三丁目　代表取締役　五十嵐三郎

１．当期の売上高は１２億３，４５６万７千円、営業損益は△１，２３４百万円でした。
２．関東一円の百円ショップ向けに三百二十万円、北米向けにUS$1.5億を出荷しました。
３．１株当たり損益は▲１２円３４銭です。従業員は三千五百人です。
４．平成元年二月二十八日付の契約により、金壱阡弐百萬圓也をR6.4.30に支払います。
５．来期は３〜５億円の投資と、数千万円の改修を見込みます（単位：百万円）。
６．平成31年5月1日の入金1,23,456円は確認中です。

損益計算書（単位：百万円）

科目	令和４年度	令和５年度	前期比
売上高	12,345	１３，５７９	110.0
営業損益	－	△ 58	
特別損失	(120)	2023	
従業員数	310	325	4.8%
北米（千米ドル）	1,750	1,820	
会費	3万円	0.5	

部門別（単位：千円）
部門	売上高	店舗
関東	1,200	14

地域別（単位：千円、％）
関東	1,200	45.2

商品別（単位：千円）
食品　1,200　800
